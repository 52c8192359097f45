# Notes

## Rules that must always hold

README.md gives their limits.

1. The files that I'm told to share really did reproduce my results, alone, in a fresh folder. The two
   saved lists together give exactly that set.
2. An old copy of a result is never staged, so it can't pass for a new one. That goes for a plain copy
   whose date differs too.
3. A run never counts as reproducing my results if it had to be cut short, or if it differs outside what
   I've excused, as when it quietly falls back on a default.
4. Every file in the set comes with what really went wrong when just that file was withheld, unless
   I asked to keep it.
5. Sensitive files are the first to be withheld, and one that proves necessary is flagged by name. So is
   its plain or gzipped copy, or its named backup.
6. My project folder is never changed.
7. I'm never given a set whose results differ from the nonempty ones in my project, unless I've
   called those stale, or excused the difference with `--varies` or `--ignore`.
8. The report names every output of the reference run that wasn't compared in full.
9. A file that I asked to keep is never left out without my being told.
10. No fenced run can use anything in my original project by mistake, unless I've been warned.

## Other rules

- The analysis has to exit with 0, and give the same outputs twice, in folders with different names.
- Two files are the same result if the same `--varies` templates match in them, in the same order,
  with the same bytes around them. That goes for every run, for old outputs and for copies.
- A template's `#` takes the digits 0 to 9 from its place on, so `20#` matches `2027` and `#7` matches
  nothing. A `*` at its end takes a carriage return too.
- Evidence gives the first difference that counts, numbered as in the earlier file, and quotes the real
  text of both. A missing or extra match differs at its first byte.
- A compared output that the reference run didn't write is a difference, as a missing one is.
- `--ignore` goes by an output's name, so it covers a pipe or a dead link too, but never `--stdout`.
  If a link gives an ignored file another output's name, it's compared under that one, unless that's
  ignored too.
- An `--output` pattern that the reference run doesn't match, or a `--sensitive` pattern that matches
  nothing, stops the study, since it's probably a typo. An `--output` pattern is let off if it matches
  an ignored old output, and no other that holds anything.
- An `--input` pattern that matches no file, or only ones that `--output` matches, stops it too.
- After the first reference run, so does a template that matches nothing in its compared outputs, an
  `--ignore` pattern that matches no output, old or new, and having nothing left to compare. A template
  that always loses to another matches nothing.
- A file that only turns out to equal an output once the reference run has ended is left out from
  then on, and the reference has to repeat without it. An empty file is never a copy.
- Two files count as copies if they hold the same once any gzip file among them is unpacked, with all
  of its parts.
- A file that's the same result as a compared output, even a stale one, is a copy too. Templates play
  no part in finding copies of ignored outputs or of sensitive files.
- A file that holds nothing but a match isn't empty.
- A file that has the path of an output or an output folder, with an ending such as `.xz`, `.zip`,
  `.tar.gz`, `.bak` or `~`, counts as a copy of it, whatever is in it.
- What an old output's link leads to, even a whole folder, counts as a copy of that output.
- A link to a file outside the project counts as a copy if that file is one. If an old output or a
  sensitive entry is a link to a folder outside, all that's in there is read, to recognize its copies.
- Old output folders are staged empty. If the reference run fails, other than by leaving a job, it's
  tried once more without them.
- An unmatched old output only stops the study once the reference has repeated. The message names
  every one that stops it, and every file that was left out as a copy. The report names the stale and
  empty ones that weren't matched. An ignored one never stops it, and isn't named as unmatched.
- An old output that's a link counts as the file or the folder that it leads to, even outside the
  project. A pipe or a link to nowhere counts as empty. One that may hold results but can't be
  compared stops the study unless it's stale or ignored: one that can't be read, a linked folder inside
  another, or a link to the project's top or above.
- A `--stale` pattern that matches no old output is refused before any run. A copy isn't an old
  output, but one that's up to date is.
- Sensitive patterns ignore case, and how an accent is encoded. They also cover exact copies, plain
  or gzipped, and what a sensitive link leads to.
- A file or link is sensitive, whatever it holds, if a sensitive pattern would match it as a file or a
  folder once one of the endings that mark an output's copy is taken off, ignoring case. Its copies
  are then sensitive too. A folder such as `private.bak/` isn't. A pattern that matches only such
  backups is refused.
- `.git` and common credential files, such as `.env` and `*.pem`, are always sensitive.
- `--keep` covers files and links, and no empty folder. They and their folders are in every run, and
  cost none. A link is kept by itself, without what it leads to.
- `--keep` gives way to rules 2 and 5. An old output or a copy of one is still left out. A sensitive
  file is still searched, so it's either needed and flagged, with its evidence, or left out.
- Whatever `--keep` covers that isn't in the set is named with its reason, in a section after the kept
  files. That doesn't change the exit code.
- The next section names each kept link that's dead, loops, or leads to a file or folder of the project
  that isn't wholly in the set, with its target as saved. Empty folders in that folder don't count. A
  link whose saved copy is dead does, as when it leads to a dropped empty folder or through a dropped
  link. One that ends up outside the project, by any way, or that's in the set by need, isn't named there.
- A `--keep` pattern that covers no readable file and no link is refused before any run. One that only
  covers old outputs or sensitive files isn't.
- A needed folder is reported only if it's needed empty. It's then in `folders.txt`, with no slash at
  its end, and never in `files.txt`. Both lists are saved even if they're empty, and `files.txt` last.
- The lists are spelled for `tar -T`: with `\n` for a line break, `\\` for a backslash, and `./` before
  a name that begins with a dash or white space.
- Files keep their permissions and modification times. Pipes, sockets, devices, unreadable files and
  whatever is in a folder that can't be entered are never staged, and the report names them.
- A staged or saved link leads to the copy of what the original leads to, or to the same place
  outside the project. If its own target might not, as with `/home/ann/survey/data` or `../census`,
  or would go out by way of the original, it's given a new one. The report names those that are in the set.
- An output that's a link counts as the file or the folder that it leads to, if that's in the staged
  folder. The study stops, and names it, if an output of the reference run isn't ignored and can't be
  compared: a link that leads elsewhere or nowhere, a linked folder inside another, a pipe or an
  unreadable file.
- Each run has no standard input, and a fresh `TMPDIR` and `XDG_CACHE_HOME`. It can write only in its
  own folders, to devices, in /dev/shm and in the `--writable` places.
- For a fenced run, the project's own folder is missing too, and so is a path such as
  `/home/ann/survey/../census` that only passes through it. A listing of the folder above still has its
  name, as a folder with no size, time or permissions.
- Behind the veil, a signal's handler runs but doesn't end a `connect`, and a process that asks to be
  closed to debuggers is told that it is.
- What a run leaves running is killed after 2 seconds. The run has then failed, with the job as its
  evidence if it exited with 0. In either reference run, that stops the study at once.
- If a file that was in /dev/shm or a `--writable` place before a run is read during it, by any
  program, that run doesn't count, unless it's the first reference run. Later runs can write in that
  place, but not read there. The study stops, and names the file, if the whole project then no longer
  reproduces. Empty files are ignored. Opening counts as reading, except for a file outside /dev/shm
  that's then changed.
- Nothing is run if one of those places holds a hard link to a file of the project.
- The report names whatever has changed in those places during the study, even by another program.
- The reference run has no time limit unless `--timeout` is given.
- A change to the project stops the study if it comes during the reference run, or to a file that's
  staged afterward. Any other change is named in the report. A folder's own mode, owner and times
  count, so even a file that's made and removed again does. The project's top is named `.`.
- The report's lists of what was left out stop at ten names. Lists of what's needed, of what `--keep`
  covers or leaves broken, and of what wasn't compared, are whole. With `--keep`, so is the list of
  what's unreadable, since such a folder may hide a file that was asked for.
- The matches that the report counts and quotes are the first reference run's.
- Staged copies are private, and are removed even after Ctrl-C.
