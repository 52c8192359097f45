# Only the Files It Needs

`only-needed` finds a small set of a project's files that still reproduces an analysis. It makes a
reference run, and then reruns the analysis in staged copies with files withheld: sensitive ones
first, and then the largest. It lists what has to stay, and what went wrong without each file.

It needs Linux 6.2 or later with Landlock, and a C compiler to build. Keep all of out/ together.
On some machines it can't hide the project completely, and says so (see "Hiding the original").

    stet release -o out/only-needed
    out/only-needed example --output results/ --sensitive private/ --save share -- ./analysis.sh

Part of that report:

    SENSITIVE AND NEEDED. Don't share these without a review:
      private/responses.csv

    Needed, with what happened when each was withheld:
      analysis.sh (382 B)
        The analysis exited with code 127.
          ./analysis.sh couldn't be started: no such file or folder
      data/weights.csv (16 B)
        The analysis reported success, but its outputs changed.
          results/mean.csv, line 1: "mean,3.00\n" became "mean,3.67\n"

The tested set is now in `share/files/`. `files.txt` lists its files, and `folders.txt` the folders
that it needs empty. This packs both lists, and nothing else from those folders:

    tar -cf share.tar -C share/files --no-recursion -T "$PWD/share/files.txt" -T "$PWD/share/folders.txt"

To pack from the project itself, use `-C example`. Links and folders then have the project's targets
and modes, so don't if the report names links that were given new targets, or if a folder is read-only.

## Options

The command after `--` runs at the top of each staged copy. Patterns are as in .gitignore, so
`table.csv` matches at any depth and `./table.csv` only at the top. Repeat an option for several.

| Option | Meaning |
|-|-|
| `-o`, `--output PATTERN` | Files that the analysis writes. They have to come out the same, byte for byte, apart from what you excuse |
| `--stdout` | What it prints has to come out the same |
| `--varies TEMPLATE` | Text that may differ between runs, such as a date |
| `--ignore PATTERN` | Outputs, among those of `--output`, that aren't compared and needn't be written. They and their copies are still never staged |
| `-s`, `--sensitive PATTERN` | Files to withhold first, and to flag if they're needed |
| `--keep PATTERN` | Files and links to have in the set even if the analysis doesn't need them, such as a README |
| `--save FOLDER` | A new folder for `files.txt`, `folders.txt`, `report.txt` and a copy of the final set in `files/` |
| `--input PATTERN` | Real inputs that would be taken for old copies of an output. It doesn't override `--output` |
| `--stale PATTERN` | Old outputs that you know are out of date. They and their copies are still never staged |
| `--timeout TIME` | The limit for one run, such as `10m`. By default, 10 times the reference run plus 30s |
| `--writable PATH` | A place outside the project that the analysis may write to, as for a log |
| `--unfenced` | Do without Landlock. Nothing then stops an absolute path from reaching the project |

Keep your latest results in the project. If the reference run doesn't write one of them, or writes it
differently, the study stops and says how, unless that output is empty or you name it with `--stale`
or `--ignore`.

Have the analysis wait for its background jobs and stop its servers. What's still running 2 seconds
after it exits is killed, and that run has failed.

The tool exits with 0 if it found a set, 3 if that set has something sensitive in it, 1 if it has no
tested set to give, and 2 for a mistake on the command line.

Share `files/`, and read the report before you pass that on: it quotes outputs and errors. Copies are
staged in `$TMPDIR`, which needs room for the whole project. With 50,000 files and 600 MB, of which
five files were needed, a search took about a minute beyond the analysis's own time.

## Keeping a README or a licence

    only-needed survey -o results/ --keep LICENSE --keep docs/ -- ./analysis.sh

A pattern that matches a folder covers the files and links in it, at any depth, but no empty folder.
They're in every run, cost no runs, and are counted and saved with the rest. One may make another file
unnecessary. They have no evidence, even if the analysis reads them, so they have their own section:

    Kept as asked, and never withheld:
      LICENSE (6 B)
      docs/codebook.txt (14 B)

`--keep` doesn't bring back an old output, a copy of one or what can't be read. Nor does it stop a
sensitive file from being withheld: that only stays if it's needed, and is then flagged as usual. The
report names everything that was left out for these reasons, and the exit code doesn't change:

    NOT KEPT, though --keep covers them:
      docs/.env (sensitive, and not needed)
      docs/table.csv (a copy of an output)

A link is kept without what it leads to. The report names each one that's dead, loops, or leads to a
file or folder of the project that isn't wholly in the set. Name that with `--keep` too:

    Kept links that lead to something missing from the set:
      LICENSE -> legal/MIT

A pattern that covers no readable file and no link is refused before any run.

## Dates and logs

    only-needed survey -o results/ --varies 'Generated #-#-#' --ignore '*.log' -- ./analysis.sh

A template applies to the bytes of every compared output, text or not, and to `--stdout`. For a PDF,
it might be `/CreationDate (*)`.
- `#`, or a row of them, stands for all the digits at that place, at least one.
- `*` stands for as few bytes as let the rest match, even none. At the end, it takes the rest of the line.
- A backslash makes the next character ordinary. Ordinary characters stand for themselves.
- A match never holds a line feed. What would be longer than 200 bytes is no match.
- Matches are found from left to right, and don't overlap. At one place, the first template given wins.
- A template needs an ordinary character, and can't begin with `*`, hold a line feed or end in a lone
  backslash.

Two files are the same result if the same templates match in them, in the same order, with the same
bytes around them. That goes for your old outputs too, and a file that's the same result as a compared
output is left out as a copy. An output's SHA-256 is of its bytes with the matches cut out.

A loose template can hide a figure, so read this part of the report:

    Not compared. Check that no result is here:
      results/report.html, 2 matches, the longest "Generated 2027-01-08"
      results/run.log

The study stops after the first reference run if a template matches nothing in its compared outputs,
if an `--ignore` pattern matches no output, old or new, or if nothing is left to compare.

## Hiding the original

For a fenced run, the project seems to have been moved away: any path into it or through it gives "No
such file or directory". Only its name is still listed in the folder above. Elsewhere a run can read and
list whatever you can, apart from the other runs' folders and places closed because of a leftover. This
*veil* has a second process check each system call that takes a path.
- It needs an x86-64 machine that lets you use ptrace and seccomp on your own processes. Some containers
  don't, nor does Yama's `ptrace_scope` of 2 or 3. **Without it, the tool warns before the first run, and
  goes on with Landlock alone.** By an absolute path, a run can then find and measure the project's files,
  follow its links, change modes and times, and read a file that has a hard link in a folder above the
  project. Such a file may be dropped, even if it's sensitive, so try the set with the project moved away.
  Nor can a run then list a folder above the project or above its own, or read through such a folder if
  you can't list it, so it may fall back on a default.
- It costs about 10 microseconds a call. An analysis that computes won't notice, but one that only opens
  small files or starts small programs can take two or three times as long.
- Behind it, an analysis can't use a debugger, `strace`, a 32-bit program or one that you may run but not
  read. Those need `--unfenced`. io_uring, and calls that are newer than Linux 6.12, seem not to exist.
- It's meant for mistakes. A program that sets out to beat it can, by changing a path as it's checked. It
  could then find or read the project's files, but not write to them.

## What it can't tell you

- The set is small, but may not be the smallest. No single file can be dropped from it, apart from
  those that you asked to keep.
- Outputs are compared as they are, so a dated xlsx or gzip output can only be ignored, and a
  compressed copy with another date may go unrecognized.
- What isn't compared isn't reproduced: a file that only an ignored output or a match needs is dropped.
- "Not compared" lists only the reference run's outputs, and no ignored one that only a later run writes.
- You name what's sensitive. Contents aren't searched for personal data. A plain or gzipped copy is
  found for you, and so is a file whose name has one more ending, as `responses.csv.bak` and
  `old/Private.ZIP` have for `-s responses.csv -s private/`. A folder such as `private.old/` isn't.
- A hard link or a bind mount outside the project counts as outside, so an analysis that uses that name
  can read the file, or change its mode or times. Such a change is only reported.
- Files outside the project, such as installed packages, can be read and aren't listed. Clear any
  cache that your own runs have left there, since it can stand in for the data.
- The reference run can itself fall back on a default, if it reads the project by an absolute path or
  an input was taken for a copy of an output. With no old outputs, or only empty, stale and ignored
  ones, the reference can't be checked, so that goes unnoticed. `--stdout` has no old output to check.
- A result that's written through a link to a folder outside the project isn't compared. An old one
  out there is only checked if `--output` matches the link itself, or a folder that it's in.
- A saved intermediate file can stand in for the data that it came from. Name it with `--output` to
  have it rebuilt, or with `--sensitive` if it holds personal data.

**An old output is only left out if it's recognized.** That's a file that an output pattern matches,
what such a link leads to, a file with an output's bytes, plain or gzipped, a plain file that's the same
result as a compared output, and one with the path of an output or an output folder and an ending such
as `.xz`, `.tar.gz` or `.bak`.
- A result that's inside an archive with another name or in `.git`, or was saved in another format, is
  staged. So is an out-of-date one under another name, and a link to some other outside folder that
  holds one. If one is in the set, the report lists it as needed or as kept. Look for that, and move it
  out of the project.
- A copy that only matches the fresh outputs can't be known until they exist, so it's staged in the
  first reference run. No later run has it, and the reference has to repeat without it.

**One run can leave things for the next,** in /dev/shm and the `--writable` places. A run doesn't
count as reproducing if it reads a file that was there before it began, even a real input. If the
analysis can't do without that file, the study stops and names it. Logs are fine, and so are files
that each run makes and removes.
- An analysis can still go by a leftover's name, size or time, as with an empty `done` marker. That
  can't be told from keeping a log, so the report lists what changed in those places. Check it.
- Nothing notices a file in a `--writable` place that one run both changes and reads through a memory
  map, or what's kept by a server, a database or System V shared memory.
- With `--unfenced`, nothing outside is watched.

## What's proved, and what's tested

These are proved for a study that gives a set. They don't say that a study ever succeeds. Outputs
"match" if their sizes and hashes agree, apart from the text that `--varies` excuses.

Your results:
- The study is given your command, your `--output`, `--stale`, `--ignore` and `--keep` patterns, your
  templates and `--stdout`, and the files that were found for your `--sensitive` patterns.
- Its last run was of exactly the final set. That run's compared outputs, at least one, have the same
  names as those of a real reference run, and match them. It wasn't seen to read a leftover: a file that
  was already in /dev/shm or a `--writable` place.
- Each old output that was found matches the reference's, or is empty, stale or ignored.
- Only your templates excuse text, and only your `--ignore` patterns leave an output uncompared. No
  piece of excused text is longer than 200 bytes or holds a line feed.
- Each of the reference's outputs that was ignored, or was found to have excused text, gets a line for
  the report's "Not compared" section.

The set:
- Each needed file's evidence is from a run of the set without just that file, or without that folder
  and what it holds. Either that run failed in the way that's quoted, or its outputs differed.
- The set's other files are just those that `--keep` covers, apart from any that were ruled out or found
  to be sensitive. Each covered file or link that isn't in the set gets a line for the report's "NOT
  KEPT" section. But `docs/` doesn't cover a link named `docs`, and a kept link doesn't cover its
  target, so neither gets a line.
- Files are ranked with the sensitive ones first, and then by size. Each needed file that was found to
  be sensitive is marked for the report. Unless saving or printing fails, the exit code is 3 exactly
  when there is one.
- `--save` asks for the same files and folders to be copied as the last run had.

Each run:
- It has a newly made folder. The files chosen for it are copied there, with the folders that they're
  in, and nothing else is. Its outputs are gathered from that folder, and only if the analysis exited
  with 0 and wasn't reported as cut short.
- No file or link is staged that an output pattern matches, or that has been ruled out as a copy.
  The reference is repeated after the last copy has been ruled out.
- Unless you pass `--unfenced`, the study is given a fence, which starts the analysis only after
  Landlock has restricted it. Apart from the run's own folder, that allows no writing in a place that
  holds the project or lies in it.
- Either the fence has the veil, or the tool has asked for its warning to be printed. With the veil, the
  analysis starts only after that has been given the project to hide, and the other runs' folders and the
  places with leftovers to close. Without it, Landlock allows no reading in the project or those places
  with leftovers, nor in a folder that holds one.

**It isn't proved that the set works without the original project.** That rests on the veil, which is
only tested: against what the same calls give with the project really moved away, and against what the
same commands show by hand outside it.

Only tested:
- What the proofs rely on: copying one file, listing a folder, matching patterns, comparing paths,
  starting the analysis in its folder and through the fence, and all of the C in src/.
- Finding and hashing outputs, old and new; matching templates, against a plain model; that outputs
  match just when nothing but excused text differs; and wording their differences.
- Finding copies, dated or not, sensitive files and their backups, hard links and leftovers, and ruling
  out no other files than those described above.
- Withholding in the ranked order, and having the kept files in every run, at no cost in runs.
- Noticing and killing a background job, where a staged link leads, unreadable files and read-only folders.
- Printing every section of the report, the reasons under "NOT KEPT", which kept links are broken, the
  two saved lists and the tar command above.

The scripts in test/ skip if the kernel itself says that it has no Landlock, and the veil's skip if it
allows no ptrace.

Checked at run time: the veil refuses each path that goes into the original project, and the kernel
stops the analysis from writing, adding, moving or removing anything there. Modes, owners, times and
attributes can still be changed through a hard link or without the veil, so the project's files and
folders are compared with their first listing after the reference run and at the end. Such a change is
reported, and isn't undone. The kernel also reports which leftovers are read in each run.
