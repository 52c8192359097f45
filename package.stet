stet 55 sha384:26ddffcae810c9e652173bd82c143449b901fbec22662ef3d37be99e9c436ea6b13803723d2f2c6d0cbd96cded67af8a

// All that this program may access. If its code needs more, stet check says what to add.
limits src/main.stet
  // The project's links may lead anywhere, and what they lead to is read, to check old outputs and
  // to recognize copies. /dev/shm and the --writable places are listed and watched for leftovers.
  // The fence lists /dev, and without the veil, the folders above the project.
  may read anything
  may edit $TMPDIR, /tmp, $--save
  may run anything
  only src/analysis, src/fence may use exec.any_program
  only src/fence may use src/landlock.Landlock
  only src/fence may use src/veil.Veil
  only src/fence, src/leftovers, src/links may use system.any_path

// It restricts the process that calls it, so it can't run in one of its own.
foreign src/landlock trusted

// So does this one.
foreign src/veil trusted

// A sandboxed library can't watch files.
foreign src/inotify trusted
