# Reviews

Bugs 1, 3, 4, 5 and 7 below have since been fixed. Bugs 2 and 6 are still open.

## 2027-01-08, of 512dc41 (after `--keep`)

I read the code and ran the built tool. These went as described:
- 400 random projects that mix `--keep`, sensitive files, stand-ins, links, needed empty folders, and
  dated or gzipped copies. Each saved set was packed with tar, unpacked and run again.
- Odd names, patterns and arguments, 300 MB of standard error, `nohup`, SIGTERM, and a kept file that's
  overwritten by the analysis, or edited or added during the search.
- 20,000 kept links (33 s), 20,000 outputs (7 s), 300 `--keep` patterns on 20,000 files (6 s), and 300
  needed files (905 runs, 53 s).

I didn't try unreadable files or `--unfenced`. Below, `/home/ann/p` stands for the project's path.

### Bugs, worst first

**1. A withheld file or link still works by its absolute path, so the set doesn't reproduce.** In both
cases the fence is on, and the project has an up-to-date `total`.

- *A link to data that's kept elsewhere.* `vault/answers` holds `4`, `p/raw` is a link to `../vault`,
  `p/total` holds `total 4`, and `p/run.sh` is `echo total $(cat /home/ann/p/raw/answers) > total`.

      only-needed p -o total -s raw --save s -- sh run.sh

  It exits with 0, gives `run.sh` alone, and lists `raw` under "Sensitive, and not needed", with no
  warning. Once `p` is moved away, the saved set writes `total` with no figure. With the relative path
  `raw/answers`, the same study flags `raw` and exits with 3.
- *A file that's only looked for.* `p/WEIGHTED` holds `yes`, `p/total` holds `12`, and `p/run.sh` is
  `if [ -e /home/ann/p/WEIGHTED ]; then echo 12; else echo 4; fi > total`.

      only-needed p -o total --save s -- sh run.sh

  It exits with 0 and gives `run.sh` alone, with no warning. Once `p` is moved away, the saved set
  quietly writes `4`. A withheld file's size can be used in the same way.

The right answer is to stop, as it does when a file's contents are read by such a path, or at least to
warn that the set depends on the original. SPEC.md says that the set reproduces in a fresh folder, and
that a necessary sensitive file is flagged (rules 1 and 5). README.md said that the original can't be read.

**2. `--keep docs/` silently passes over a `docs` that's a link to a folder.** The project has `d`
(holding `1`), `wave1/docs/codebook`, `manual/codebook` and a link `wave2/docs` to `../manual`.

    only-needed p --stdout --keep docs/ -- sed s/1/222/ d

The right answer keeps `wave2/docs`, or names it as not kept. The ticket says that patterns are as for
`--output`, and that nothing asked for is left out untold (rule 13). On this project, `-o docs/` and
`-s docs/` both take that link for a folder. The tool exits with 0, keeps only `wave1/docs/codebook`, and
mentions neither the link nor the second codebook. If a link is the only `docs`, the pattern is refused
as covering "no readable file or link".

**3. A kept link that leads to nothing gets no warning, unless it points outside.** The project has
that `d`, and the links `docs/dead` to `missing`, `docs/loop` to `loop`, and `docs/out` to `/nope`. Run
the command of bug 2. All three belong under "Links that are needed but lead to nothing in the
project", since the ticket says that this warning covers kept links. Only `docs/out` is there.

### Gaps for the owner to decide

README.md or NOTES.md allows each of these. I saw each one, and each could hurt a user.

With `--keep`:
- **A sensitive file's backup goes out unflagged.** `-s responses.csv --keep data/` withholds
  `data/responses.csv`, but keeps `responses.csv.xz` and an older `responses.csv.bak` beside it, and exits
  with 0. An output's copies are recognized by those endings. Should a sensitive file's be?
- **A kept README can arrive as a dead link.** If `README.md` links to another file of the project, as
  it does under git-annex, the report says "Kept as asked", but the saved one can't be opened. Should
  the report say that its target was dropped?
- **Some harmless files can't be kept at all.** `docs/codebook.pdf` is "sensitive, and not needed" if
  `.git/lfs/objects` has its bytes, as it does under Git LFS, even with no `-s`. So are `.env.example`,
  and a `LICENSE` with a copy in a sensitive folder. The report says so. This bears on NOTES.md's open
  question, as does a kept sensitive file's being under "Needed", against the ticket's words.
- **A kept archive can stand in for the data.** With an old result in `docs/supp.zip` and a script that
  falls back on it, `--keep docs/` drops the data, with exit code 0. Without `--keep`, the data stayed.
- Editing a kept README during the search ends the study with no set, though nothing reads it.

From before:
- With no old output, an analysis that can't read its data by an absolute path, and falls back on a
  default, is "reproduced" with 0 files and no warning. So is one that finds a cache outside the project,
  even with an old output.
- A saved intermediate file with personal data stands in for its sensitive source, and the exit code is 0.
- Data is dropped if it's behind a loose template (`At *`), a `done` marker in a `--writable` place, or a
  result that's written through a link to one. The report has a line to check, and the exit code is 0.
- `chmod 777` by an absolute path changes the original. The study stops and says so, but doesn't undo it.
- Evidence can quote a sensitive row from standard error, and `--save` puts that report beside the files.

## 2027-01-08, of a3baf8d (the same code, where the first review didn't look)

I read the code and ran the built tool. These went as described:
- 400 random pairs of dated results, with matches near the 200-byte limit and across the 64 KiB chunks,
  against a separate model of `--varies`.
- `--unfenced`, unreadable files and folders, a project whose own name isn't UTF-8, a Makefile that uses
  `$(PWD)`, and a Python analysis with worker processes, SQLite and git.
- Negated and malformed patterns, huge timeouts, a folder swapped or a file deleted during the search,
  and two studies at once with the same `--save`.
- 1,000 links to one folder of 5,000 files (7 s), and folders nested 200 deep.

The bugs are numbered on from the three above, which are still open.

### Bugs, worst first

**4. A gzip file that was written in several parts isn't recognized as a copy.** Appending makes such a
file, as with `gzip >>` or Python's `gzip.open(name, "ab")`.

- *Sensitive data goes out unflagged.*

      mkdir -p p/private; seq 100 > p/private/rows
      (seq 50 | gzip; seq 51 100 | gzip) > p/export.gz
      only-needed p --stdout -s private/ -- sh -c 'zcat export.gz | wc -l'

  It exits with 0, gives `export.gz` with no flag, and calls `private/` "Sensitive, and not needed".
  With `seq 100 | gzip > p/export.gz`, which holds the same rows, it flags the file and exits with 3.
- *An old result stands in for the data.* `answers` is `seq 1000`, `total` is its last 20 lines, and
  `last.gz` is those 20 lines, gzipped in two parts. `run.sh` is
  `if [ -e answers ]; then tail -20 answers; else zcat last.gz; fi > total`.

      only-needed p -o total -- sh run.sh

  It exits with 0, and gives `last.gz` and `run.sh` without `answers`. Gzipped in one part, `last.gz` is
  left out as a copy, and `answers` stays.

The right answer is the one-part answer in both cases. NOTES.md says that two files are copies "if they
hold the same once any gzip file among them is unpacked" (and rules 2 and 5).

**5. The fence lets the analysis read a project file that has a hard link beside the project.**
`p/answers` holds `4`, `p/total` holds `total 4`, and `p/run.sh` is
`echo total $(cat /home/ann/p/answers) > total`. In `/home/ann`:

    ln p/answers answers
    only-needed p -o total -s answers --save s -- sh run.sh

It exits with 0, gives `run.sh` alone, and calls `answers` "Sensitive, and not needed", with no warning.
Once `p` is moved away, the saved set writes `total` with no figure. The script never names the hard link.
An old output with such a link can be read too, and then passes for a new one.

The right answer is to stop, as it does if the hard link is in a folder beside the project. README.md says
that the kernel stops the analysis from reading the original's files. Unlike bug 1, this is a read of the
contents of a plain file in the project.

**6. Pausing the tool with Ctrl-Z counts against the run, which changes the set or loses the study.**
`private` holds `4 Ann`, `public` holds `4 anon.`, and `run.sh` is
`sleep 1; cut -c1 private || cut -c1 public`.

    only-needed p --stdout -s private -- sh run.sh

Left alone, it gives `public` and `run.sh`, and exits with 0. A pause should give the same. I sent its
process group SIGTSTP during one run, and SIGCONT 45 seconds later:
- In run 3, the set has `private` in place of `public`, as "SENSITIVE AND NEEDED", and the exit code is 3.
  Nothing in the report shows that a run timed out.
- In run 8, the last, there's no set: "the final set passed once, but not again. The analysis was still
  running after 40s." The analysis takes one second.
- In run 2, it stops with the same evidence, and advises that outputs can't depend on the time.

**7. Some files outside the project can't be read, though README.md says that they can.** In both cases
the file holds `3`, and the script writes `weight 3` when it's run by hand.
- *By a wildcard, in a folder above the project.* `run.sh` is
  `echo weight $(cat /home/ann/census-*.csv || echo 1) > total`, and the file is `census-2020.csv`.
- *By its full name, if a folder above the project can be entered but not listed,* as `/home` is on many
  shared servers. `run.sh` has `/home/shared/weight` in place of that wildcard.

Run `only-needed p -o total -- sh run.sh`. The right answer is `run.sh`, reproducing `weight 3`. With no old
`total`, it exits with 0 and no warning, but what it has "reproduced" is `weight 1` (rule 3). With an
up-to-date one, it stops, and advises relative paths to the project or `--stale`, neither of which is
the trouble.

### Gaps for the owner to decide

I saw each of these. The documents allow them, or don't say.
- **Old output folders can stand in for the data.** `results/north/` and `results/south/` are staged, empty.
  If the script makes one for each region in `answers` and then lists them, `answers` is "Sensitive, and
  not needed", the two folders are saved, and the exit code is 0. Such names could be respondents'.
- **`../census/weights` isn't there in a staged copy.** With no old output, a script that then falls back on
  a default is "reproduced", with no warning. README.md warns of this for absolute paths only.
- **A copy of an unreadable sensitive file isn't flagged.** With `private` closed to the user, `-s private`
  lets a needed copy in `data/` out with exit code 0. `-s private/` is refused as matching nothing.
- **Empty output counts as a result.** With `--stdout` and `sh -c 'sh run.sh; true'`, where the script only
  writes a file, the study is "reproduced" with 0 files.
- **Small clutter is copied for most of the runs,** since large files are tried first. 100 needed files take
  5 s alone. Beside 20,000 smaller ones that nothing reads, as in a venv, they take 225 s, in the same 305 runs.
- A link to `/home/ann/p/ext/x`, where `ext` is itself a link to the outside, is saved with that target, and
  `ext` is dropped. The saved link then needs the original project. It's listed as leading to nothing there.
- Ctrl-\ (SIGQUIT) leaves the staged copy in `$TMPDIR`. A sparse 2 GB file takes its full size in a copy.
- With folders nested 1,500 deep, which a real project is unlikely to have, the first run hadn't ended after
  13 minutes, and SIGTERM hadn't ended the tool after a few seconds more.
