# Only the Files It Needs

`only-needed` finds a small set of a project's files that still reproduces an analysis. It makes a
reference run, and then reruns the analysis in staged copies with files withheld: sensitive ones
first, and then the largest. It lists what has to stay, and what went wrong without each file.

It needs Linux 6.2 or later with Landlock, and a C compiler to build. Keep all of out/ together.

    stet release -o out/only-needed
    out/only-needed example --output results/ --sensitive private/ -- ./analysis.sh

Part of that report:

    SENSITIVE AND NEEDED. Don't share these without a review:
      private/responses.csv

    Needed, with what happened when each was withheld:
      analysis.sh (382 B)
        The analysis exited with code 127.
          ./analysis.sh couldn't be started: no such file or folder
      data/weights.csv (16 B)
        The analysis reported success, but its outputs changed.
          results/mean.csv, line 1: "mean,3.00\n" became "mean,3.67\n"

## Options

The command after `--` runs at the top of each staged copy. Patterns are as in .gitignore, so
`table.csv` matches at any depth and `./table.csv` only at the top. Repeat an option for several.

| Option | Meaning |
|-|-|
| `-o`, `--output PATTERN` | Files that the analysis writes. They have to come out the same, byte for byte |
| `--stdout` | What it prints has to come out the same |
| `-s`, `--sensitive PATTERN` | Files to withhold first, and to flag if they're needed |
| `--save FOLDER` | A new folder for `files.txt`, `report.txt` and a copy of the final set in `files/` |
| `--input PATTERN` | Real inputs that would be taken for old copies of an output |
| `--timeout TIME` | The limit for one run, such as `10m`. By default, 10 times the reference run plus 30s |
| `--writable PATH` | A place outside the project that the analysis may write to, as for a log. It mustn't need to read what was there before the run |
| `--unfenced` | Do without Landlock. Nothing then stops an absolute path from reaching the project |

It exits with 0 if it found a set, 3 if that set has something sensitive in it, 1 if it has no
tested set to give, and 2 for a mistake on the command line.

Share `files/`, and read the report before you pass that on: it quotes outputs and errors. Copies are
staged in `$TMPDIR`, which needs room for the whole project. With 50,000 files and 600 MB, of which
five files were needed, a search took about a minute beyond the analysis's own time.

## What it can't tell you

- The set is small, but may not be the smallest. No single file can be dropped from it.
- Files outside the project, such as installed packages, can be read and aren't listed.
- A saved intermediate file can stand in for the data that it came from. Name it with `--output` to
  have it rebuilt, or with `--sensitive` if it holds personal data.

## What's proved, and what's tested

Proved:
- The search only returns the set whose last run was judged to reproduce the reference.
- Each kept file's evidence is from a run of the final set without just that file.
- A successful run is judged to reproduce the reference exactly when the outputs that were gathered
  have the same names, sizes and SHA-256 hashes. A failed run never is.
- No file or link is staged that an output pattern matches, or that has been ruled out as a copy.
- Files are ranked with the sensitive ones first, and then by size. Each kept file that was found to
  be sensitive is marked so in the findings.
- The fence starts the analysis only after Landlock has restricted it, and the trees that it picks
  around a hidden folder neither hold that folder nor lie in it.

Only tested: that a run's folder holds the files that the search asked for; matching patterns and paths;
gathering and hashing outputs; finding copies and sensitive files; withholding in the ranked order;
the report and the saved folder; and the Landlock calls in src/landlock.c.

Checked at run time: the kernel stops the analysis from reading the original project, and from
writing, adding, moving or removing anything there. It can't stop a change to modes, owners, times
or attributes, so the project's files and folders are compared with their first listing after the
reference run and at the end. Such a change is reported, and isn't undone.
