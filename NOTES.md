# Notes

## Rules that must always hold

README.md gives their limits.

1. The files that I'm told to share really did reproduce my results, alone, in a fresh folder. The two
   saved lists together give exactly that set.
2. An old copy of a result is never staged, so it can't pass for a new one. That goes for a plain copy
   whose date differs too.
3. A run never counts as reproducing my results if it had to be cut short, or if it differs outside what
   I've excused, as when it quietly falls back on a default.
4. Every file in the set comes with what really went wrong when just that file was withheld, unless
   I asked to keep it.
5. Sensitive files are the first to be withheld, and one that proves necessary is flagged by name. So is
   its plain or gzipped copy, or its named backup.
6. My project folder is never changed.
7. I'm never given a set whose results differ from the nonempty ones in my project, unless I've
   called those stale, or excused the difference with `--varies` or `--ignore`.
8. The report names every output of the reference run that wasn't compared in full.
9. A file that I asked to keep is never left out without my being told.
10. No fenced run can use anything in my original project by mistake, unless I've been warned.

## Other rules

These add to SPEC.md and README.md.

### Patterns and templates

- A pattern that has no effect is probably a typo. One for `--sensitive` that matches nothing, or only
  backups, is refused before any run. So is one for `--input` that matches no file, or only ones that
  `--output` matches, and one for `--stale` that matches no old output. A copy isn't an old output, but
  one that's up to date is. A `--keep` pattern may cover only old outputs or sensitive files.
- An `--output` pattern that the reference run doesn't match stops the study. It's let off if it matches
  an ignored old output, and no other that holds anything.
- `--ignore` goes by an output's name, so it covers a pipe or a dead link too, but never `--stdout`.
  If a link gives an ignored file another output's name, it's compared under that one, unless that's
  ignored too.
- A template's `#` takes the digits 0 to 9 from its place on, so `20#` matches `2027` and `#7` matches
  nothing. A `*` at its end takes a carriage return too. A template that always loses to another matches
  nothing, and a file that holds nothing but a match isn't empty.

### Outputs, old and new

- An output that's a link counts as the file or the folder that it leads to, if that's in the staged
  folder. The study stops, and names it, if an output of the reference run isn't ignored and can't be
  compared: a link that leads elsewhere or nowhere, a linked folder inside another, a pipe or an
  unreadable file.
- An old output that's a link counts as what it leads to even outside the project. A pipe or a link to
  nowhere counts as empty. One that may hold results but can't be compared stops the study unless it's
  stale or ignored: one that can't be read, a linked folder inside another, or a link to the project's
  top or above.
- An unmatched old output only stops the study once the reference has repeated. The message names
  every one that stops it, and every file that was left out as a copy. The report names the stale and
  empty ones that weren't matched, but no ignored one.

### Copies and sensitive files

- Two files are copies if they hold the same once any gzip file among them is unpacked, with all of its
  parts. An empty file is never a copy by its contents.
- Templates also find the copies of a stale output, but not of an ignored output or a sensitive file.
- A backup's name is enough, whatever is in it. Its endings are those of compressed files and of tar
  archives, `.bak`, `.old`, `.orig` and `~`.
- A link to a file outside the project counts as a copy if that file is one. If an old output or a
  sensitive entry is a link to a folder outside, all that's in there is read, to recognize its copies.
- Sensitive patterns ignore case, and how an accent is encoded. What a sensitive link leads to is
  sensitive too. So is a file or a link that a pattern would match, as a file or a folder, once one
  backup's ending is taken off, and so are its copies.

### Staging and running

- Files have their original permissions and modification times. Pipes, sockets, devices, unreadable files
  and whatever is in a folder that can't be entered are never staged, and the report names them.
- A staged or saved link leads to the copy of what the original leads to, or to the same place
  outside the project. If its own target might not, as with `/home/ann/survey/data` or `../census`,
  or would go out by way of the original, it's given a new one.
- Staged copies are private. Each run has no standard input, and a fresh `TMPDIR` and `XDG_CACHE_HOME`.
- The reference run has no time limit unless `--timeout` is given. If it fails, other than by leaving a
  job, it's tried once more without the old output folders.
- A job that has to be killed is the run's evidence if the run exited with 0. In either reference run,
  it stops the study at once.
- A change to the project stops the study if it comes during the reference run, or to a file that's
  staged afterward. Any other change is named in the report. A folder's own mode, owner and times
  count, so even a file that's made and removed again does. The project's top is named `.`.

### The fence and leftovers

- Behind the veil, the project's name is listed as a folder with no size, time or permissions. A signal's
  handler runs but doesn't end a `connect`, and a process that asks to be closed to debuggers is told
  that it is.
- A leftover counts as read if any program reads it during a run, other than the first reference run.
  Opening counts as reading, except for a file outside /dev/shm that's then changed. Empty files are
  ignored. Once its place is closed, the whole project has to reproduce the reference again.
- Nothing is run if /dev/shm or a `--writable` place holds a hard link to a file of the project.
- The report names what has changed in those places during the study even if another program changed it.

### The report and the saved lists

- Evidence gives the first difference that counts, numbered as in the earlier file, and quotes the real
  text of both. A missing or extra match differs at its first byte. The matches that the report counts
  and quotes are the first reference run's.
- The report's lists of what was left out stop at ten names. Lists of what's needed, of what `--keep`
  covers or leaves broken, and of what wasn't compared, are whole. With `--keep`, so is the list of
  what's unreadable, since such a folder may hide a file that was asked for.
- The kept links that are broken come after "NOT KEPT", with their targets as saved. A folder isn't
  incomplete for losing empty folders, but a link whose saved copy is dead is named, as when it leads to a
  dropped empty folder or through a dropped link. One that ends up outside the project, by any way, or
  that's in the set by need, isn't named there.
- A needed folder is reported only if it's needed empty. It's then in `folders.txt`, with no slash at
  its end, and never in `files.txt`. Both lists are saved even if they're empty, and `files.txt` last.
- The lists are spelled for `tar -T`: with `\n` for a line break, `\\` for a backslash, and `./` before
  a name that begins with a dash or white space.
