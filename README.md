# Only the Files It Needs

`only-needed` helps you to share an analysis without handing over its whole project folder. It reruns
the analysis with files withheld, until it has a small set that still gives the same results. It lists
that set, says what went wrong without each file, and flags any sensitive file that had to stay.

## Trying it

You need Linux 6.2 or later with Landlock, and Stet and a C compiler to build the tool. Run these from
the top of this repository. The first builds it in out/, whose files have to stay together. The second
studies the small project in example/.

    stet release -o out/only-needed

    out/only-needed example --output results/ --sensitive private/ --save share -- ./analysis.sh

That says that the analysis is run by `./analysis.sh`, that it writes its results in `results/`, and that
`private/` holds personal data. The folder that `--save` names mustn't exist yet.

The report includes these lines:

    SENSITIVE AND NEEDED. Don't share these without a review:
      private/responses.csv

    Needed, with what happened when each was withheld:
      analysis.sh (382 B)
        The analysis exited with code 127.
          ./analysis.sh couldn't be started: no such file or folder
      data/weights.csv (16 B)
        The analysis reported success, but its outputs changed.
          results/mean.csv, line 1: "mean,3.00\n" became "mean,3.67\n"

The tested set is now in `share/files/`, which is the folder to share. Read `share/report.txt` before you
pass that on too, since it quotes outputs and errors, which may hold personal data. `files.txt` lists the
set's files, and `folders.txt` the folders that it needs empty. This packs both lists, and nothing else
from those folders:

    tar -cf share.tar -C share/files --no-recursion -T "$PWD/share/files.txt" -T "$PWD/share/folders.txt"

To pack from the project itself, use `-C example`. Links and folders then have the project's targets
and modes, so don't if the report names links that were given new targets, or if a folder is read-only.

The tool exits with 0 if it found a set, 3 if that set has something sensitive in it, as it does here, 1
if it has no tested set to give, and 2 for a mistake on the command line.

## How a study works

The analysis never runs in your project. Before each run, the tool *stages* the files for it, by copying
them to a fresh folder in `$TMPDIR`, which needs room for the whole project. The command after `--` runs
at the top of that folder. The results that are already in your project are its *old outputs*. They and
their copies aren't staged, since they could pass for new ones.

The first run is the *reference run*. It has all the other files, and its outputs are the ones that every
later run has to match. It's made twice, in folders with different names, and the study stops unless the
analysis exits with 0 and gives the same outputs both times.

The tool then withholds files, first the sensitive ones and then the largest. A file is *needed* if the
analysis fails without it, or if its outputs change, as they do when it quietly falls back on a default.
That failure or difference is the file's *evidence*. A last run tests the final set by itself.

Each run is inside a *fence*, by which the kernel keeps it away from your project. Otherwise a script with
an absolute path could read a withheld file, or write over your results. A fenced run can only write in
its own folders, to devices, in /dev/shm and in the places that you name with `--writable`.

The runs share those last two kinds of place. A *leftover* is a file that's in one of them before a run
begins, such as a cache. It could stand in for a withheld file, so a run that reads one doesn't count.
That place is then *closed*, which means that later runs can write there but can't read.

Two things are up to you:
- Have your latest results in the project. If the reference run doesn't write one of them, or writes it
  differently, the study stops and says how, unless that output is empty or you name it with `--stale`
  or `--ignore`.
- Have the analysis wait for its background jobs and stop its servers. What's still running 2 seconds
  after it exits is killed, and that run has failed.

## Options

You have to give `--output` or `--stdout`. Repeat an option to give it several values.

Patterns are as in .gitignore, except that one which begins with `!` is refused. So `table.csv` matches
at any depth, `./table.csv` only at the top, and `results/` matches a folder with all that's in it.

| Option | Meaning |
|-|-|
| `-o`, `--output PATTERN` | Files that the analysis writes. They have to come out the same, byte for byte, apart from what you excuse |
| `--stdout` | What it prints has to come out the same |
| `--varies TEMPLATE` | Text that may differ between runs, such as a date |
| `--ignore PATTERN` | Outputs, among those of `--output`, that aren't compared and needn't be written. They and their copies are still never staged |
| `-s`, `--sensitive PATTERN` | Files to withhold first, and to flag if they're needed |
| `--keep PATTERN` | Files and links to have in the set even if the analysis doesn't need them, such as a README |
| `--save FOLDER` | A new folder for `files.txt`, `folders.txt`, `report.txt` and a copy of the final set in `files/` |
| `--input PATTERN` | Real inputs that would be taken for old copies of an output. It doesn't override `--output` |
| `--stale PATTERN` | Old outputs that you know are out of date. They and their copies are still never staged |
| `--timeout TIME` | The limit for one run, such as `10m`. By default, 10 times the reference run plus 30s |
| `--writable PATH` | A place outside the project that the analysis may write to, as for a log |
| `--unfenced` | Do without the fence. Nothing then stops an absolute path from reaching the project |

## Keeping a README or a licence

`--keep` puts files in the set even if the analysis doesn't need them:

    out/only-needed example -o results/ -s private/ --keep notes/ --keep '*.csv' -- ./analysis.sh

A pattern that matches a folder covers the files and links in it, at any depth, but no empty folder.
**`--keep docs/` passes over a link named `docs`** without a word, even if that leads to a folder. Write
`--keep docs` for the link. A pattern that covers no readable file and no link is refused before any run.

Kept files are in every run, cost no runs, and are counted and saved with the rest. One may make another
file unnecessary. They have no evidence, even if the analysis reads them, so they have their own section:

    Kept as asked, and never withheld:
      data/weights-2025.csv (16 B)
      data/weights.csv (16 B)
      notes/todo.txt (31 B)

`--keep` doesn't bring back an old output, a copy of one or what can't be read. Nor does it stop a
sensitive file from being withheld: that only stays if it's needed, and is then flagged as usual. The
report names everything that was left out for these reasons, and the exit code doesn't change:

    NOT KEPT, though --keep covers them:
      private/phones.csv (sensitive, and not needed)
      results/mean.csv (an old output)

A link is kept without what it leads to. Under "Kept links that lead to something missing from the set",
the report names each one that's dead, loops, or leads to a file or folder of the project that isn't
wholly in the set. Name that with `--keep` too.

## Dates and logs

If an output has a date in it, describe that text by a template, with `--varies`. If a whole output
differs in each run, as a log does, name it with `--ignore`. This adds one of each to the example:

    out/only-needed example -o results/ -s private/ --varies 'Generated #-#-#' --ignore '*.log' -- \
      sh -c './analysis.sh && echo Generated 2027-01-08 > results/stamp.txt && date > results/run.log'

A template applies to the bytes of every compared output, text or not, and to `--stdout`. For a PDF,
it might be `/CreationDate (*)`.
- `#`, or a row of them, stands for all the digits at that place, at least one.
- `*` stands for as few bytes as let the rest match, even none. At the end, it takes the rest of the line.
- A backslash makes the next character ordinary. Ordinary characters stand for themselves.
- A match never holds a line feed. What would be longer than 200 bytes is no match.
- Matches are found from left to right, and don't overlap. At one place, the first template given wins.
- A template needs an ordinary character, and can't begin with `*`, hold a line feed or end in a lone
  backslash.

Two files are the same result if the same templates match in them, in the same order, with the same
bytes around them. That goes for your old outputs too, and a file that's the same result as a compared
output is left out as a copy. An output's SHA-256 is of its bytes with the matches cut out.

A loose template can hide a figure, so read this part of the report:

    Not compared. Check that no result is here:
      results/run.log
      results/stamp.txt, 1 match, the longest "Generated 2027-01-08"

The study stops after the first reference run if a template matches nothing in its compared outputs,
if an `--ignore` pattern matches no output, old or new, or if nothing is left to compare.

## Hiding the original

For a fenced run, the project seems to have been moved away: any path into it or through it gives "No
such file or directory". Only its name is still listed in the folder above. Elsewhere a run can read and
list whatever you can, apart from the other runs' folders and places closed because of a leftover. The
part of the fence that does this is the *veil*, a second process that checks each system call that takes
a path. The other part is Linux's Landlock, which stops writing.
- It needs an x86-64 machine that lets you use ptrace and seccomp on your own processes. Some containers
  don't, nor does Yama's `ptrace_scope` of 2 or 3. **Without it, the tool warns before the first run, and
  goes on with Landlock alone.** By an absolute path, a run can then find and measure the project's files,
  follow its links, change modes and times, and read a file that has a hard link in a folder above the
  project. Such a file may be dropped, even if it's sensitive, so try the set with the project moved away.
  Nor can a run then list a folder above the project or above its own, or read through such a folder if
  you can't list it, so it may fall back on a default.
- It costs about 10 microseconds a call. An analysis that computes won't notice, but one that only opens
  small files or starts small programs can take two or three times as long.
- Behind it, an analysis can't use a debugger, `strace`, a 32-bit program or one that you may run but not
  read. Those need `--unfenced`. io_uring, and calls that are newer than Linux 6.12, seem not to exist.
- It's meant for mistakes. A program that sets out to beat it can, by changing a path as it's checked. It
  could then find or read the project's files, but not write to them.

## Limits

**The set is only tested against what's compared, on this machine.**
- It's small, but may not be the smallest. No single file can be dropped from it, apart from those that
  you asked to keep.
- Outputs are compared as they are, so a dated xlsx or gzip output can only be ignored, and a
  compressed copy with another date may go unrecognized.
- What isn't compared isn't reproduced: a file that only an ignored output or a match needs is dropped.
- "Not compared" lists only the reference run's outputs, and no ignored one that only a later run writes.
- Empty standard output counts as a result. With only `--stdout`, an analysis that prints nothing and
  hides its failures is "reproduced" with no files.
- Files outside the project, such as installed packages, can be read and aren't listed. Clear any
  cache that your own runs have left there, since it can stand in for the data.
- A hard link or a bind mount outside the project counts as outside, so an analysis that uses that name
  can read the file, or change its mode or times. Such a change is only reported.
- A result that's written through a link to a folder outside the project isn't compared. An old one
  out there is only checked if `--output` matches the link itself, or a folder that it's in.
- A saved intermediate file can stand in for the data that it came from. Name it with `--output` to
  have it rebuilt, or with `--sensitive` if it holds personal data.

**The reference run can itself fall back on a default.** It may if it reads the project by an absolute
path, if an input was taken for a copy of an output, or if it reads a path such as `../census`, which
isn't there beside a staged folder. With no old outputs, or only empty, stale and ignored ones, the
reference can't be checked, so that goes unnoticed. `--stdout` has no old output to check.

**You name what's sensitive.** Contents aren't searched for personal data, though `.git` and common
credential files, such as `.env` and `*.pem`, are always sensitive.
- A plain or gzipped copy is found for you, and so is a file whose name has one more ending, as
  `responses.csv.bak` and `old/Private.ZIP` have for `-s responses.csv -s private/`. A folder such as
  `private.old/` isn't.
- A copy of a sensitive file that you can't read isn't flagged. To name an unreadable folder, leave off
  its slash.
- A harmless file that counts as sensitive can't be kept. That goes for one with a copy in `.git`, as
  under Git LFS, or in a sensitive folder, and for `.env.example`.

**An old output is only left out if it's recognized.** That's a file that an output pattern matches, the
file or folder that such a link leads to, a file with an output's bytes, plain or gzipped, a plain file
that's the same result as a compared output, and one with the path of an output or an output folder and
an ending such as `.xz`, `.tar.gz` or `.bak`.
- A result that's inside an archive with another name or in `.git`, or was saved in another format, is
  staged. So is an out-of-date one under another name, and a link to some other outside folder that
  holds one. If one is in the set, the report lists it as needed or as kept. Look for that, and move it
  out of the project, since it can stand in for the data.
- A copy that only matches the fresh outputs can't be known until they exist, so it's staged in the
  first reference run. No later run has it, and the reference has to repeat without it.
- Old output folders are staged empty, so their names can stand in for data. If an analysis makes
  `results/north/` for a region in its data and then lists `results/`, the data may be dropped, and the
  folder saved.

**One run can leave things for the next,** in /dev/shm and the `--writable` places. Even a real input
counts as a leftover there. If the analysis can't do without a leftover, the study stops and names it.
Logs are fine, and so are files that each run makes and removes.
- An analysis can still go by a leftover's name, size or time, as with an empty `done` marker. That
  can't be told from keeping a log, so the report lists what changed in those places. Check it.
- Nothing notices a file in a `--writable` place that one run both changes and reads through a memory
  map, or what's kept by a server, a database or System V shared memory.
- With `--unfenced`, nothing outside is watched.

**A study takes time, and shouldn't be disturbed.** With 50,000 files and 600 MB, of which five files were
needed, a search took about a minute beyond the analysis's own time.
- Many small files that nothing reads slow the search, since they're withheld last and so are staged for
  most runs. Beside 20,000 of them, a search for 100 larger files took 225 seconds, and not 5.
- A sparse file may take its full size in each copy.
- A pause by Ctrl-Z counts against the run's time limit. That can stop the study, or change the set with
  no sign in the report.
- Editing a file that's still being staged stops the study, even if it's a kept one that nothing reads.
- Ctrl-C removes the staged files, but Ctrl-\ leaves them in `$TMPDIR`.

## What's proved, and what's tested

Stet's prover has checked the next three lists for every study that gives a set. They don't say that a
study ever succeeds. Outputs "match" if their sizes and hashes agree, apart from the text that `--varies`
excuses.

This is proved of your results:
- The study is given your command, your `--output`, `--stale`, `--ignore` and `--keep` patterns, your
  templates and `--stdout`, and the files that were found for your `--sensitive` patterns.
- Its last run was of exactly the final set. That run's compared outputs, at least one, have the same
  names as those of a real reference run, and match them. It wasn't seen to read a leftover.
- Each old output that was found matches the reference's, or is empty, stale or ignored.
- Only your templates excuse text, and only your `--ignore` patterns leave an output uncompared. No
  piece of excused text is longer than 200 bytes or holds a line feed.
- Each of the reference's outputs that was ignored, or was found to have excused text, gets a line for
  the report's "Not compared" section.

This is proved of the set:
- Each needed file's evidence is from a run of the set without just that file, or without that folder
  and what it holds. Either that run failed in the way that's quoted, or its outputs differed.
- The set's other files are just those that `--keep` covers, apart from any that were ruled out or found
  to be sensitive. Each covered file or link that isn't in the set gets a line for the report's "NOT
  KEPT" section. But `docs/` doesn't cover a link named `docs`, and a kept link doesn't cover its
  target, so neither gets a line.
- Files are ranked with the sensitive ones first, and then by size. Each needed file that was found to
  be sensitive is marked for the report. Unless saving or printing fails, the exit code is 3 exactly
  when there is one.
- `--save` asks for the same files and folders to be copied as the last run had.

This is proved of each run:
- It has a newly made folder. The files chosen for it are copied there, with the folders that they're
  in, and nothing else is. Its outputs are gathered from that folder, and only if the analysis exited
  with 0 and wasn't reported as cut short.
- No file or link is staged that an output pattern matches, or that has been ruled out as a copy.
  The reference is repeated after the last copy has been ruled out.
- Unless you pass `--unfenced`, the study is given a fence, which starts the analysis only after
  Landlock has restricted it. Apart from the run's own folder, that allows no writing in a place that
  holds the project or lies in it.
- Either the fence has the veil, or the tool has asked for its warning to be printed. With the veil, the
  analysis starts only after that has been given the project to hide, and the other runs' folders and the
  closed places to refuse. Without it, Landlock allows no reading in the project or a closed place,
  nor in a folder that holds one.

**It isn't proved that the set works without the original project.** That rests on the veil, which is
only tested: against what the same calls give with the project really moved away, and against what the
same commands show by hand outside it.

These are only tested:
- What the proofs rely on: copying one file, listing a folder, matching patterns, comparing paths,
  starting the analysis in its folder and through the fence, and all of the C in src/.
- Finding and hashing outputs, old and new; matching templates, against a plain model; that outputs
  match just when nothing but excused text differs; and wording their differences.
- Finding copies, dated or not, sensitive files and their backups, hard links and leftovers, and ruling
  out no other files than those described above.
- Withholding in the ranked order, and having the kept files in every run, at no cost in runs.
- Noticing and killing a background job, where a staged link leads, unreadable files and read-only folders.
- Printing every section of the report, the reasons under "NOT KEPT", which kept links are broken, the
  two saved lists and the examples above.

Some things are checked as the tool runs. The veil refuses each path into the original project, and the
kernel stops the analysis from writing, adding, moving or removing anything there. Modes, owners, times
and attributes can still be changed through a hard link or without the veil, so the project's files and
folders are compared with their first listing after the reference run and at the end. Such a change is
reported, and isn't undone. The kernel also reports which leftovers are read in each run.

To run the proofs and the tests, use `stet prove` and `stet test --scripts`. The scripts in test/ skip if
the kernel itself says that it has no Landlock, and the veil's skip if it allows no ptrace.
