# Reviews

## 2027-01-08, of 512dc41 (after `--keep`)

I read the code and ran the built tool. These went as described:
- 400 random projects that mix `--keep`, sensitive files, stand-ins, links, needed empty folders, and
  dated or gzipped copies. Each saved set was packed with tar, unpacked and run again.
- Odd names, patterns and arguments, 300 MB of standard error, `nohup`, SIGTERM, and a kept file that's
  overwritten by the analysis, or edited or added during the search.
- 20,000 kept links (33 s), 20,000 outputs (7 s), 300 `--keep` patterns on 20,000 files (6 s), and 300
  needed files (905 runs, 53 s).

I didn't try unreadable files or `--unfenced`. Below, `/home/ann/p` stands for the project's path.

### Bugs, worst first

**1. A withheld file or link still works by its absolute path, so the set doesn't reproduce.** In both
cases the fence is on, and the project has an up-to-date `total`.

- *A link to data that's kept elsewhere.* `vault/answers` holds `4`, `p/raw` is a link to `../vault`,
  `p/total` holds `total 4`, and `p/run.sh` is `echo total $(cat /home/ann/p/raw/answers) > total`.

      only-needed p -o total -s raw --save s -- sh run.sh

  It exits with 0, gives `run.sh` alone, and lists `raw` under "Sensitive, and not needed", with no
  warning. Once `p` is moved away, the saved set writes `total` with no figure. With the relative path
  `raw/answers`, the same study flags `raw` and exits with 3.
- *A file that's only looked for.* `p/WEIGHTED` holds `yes`, `p/total` holds `12`, and `p/run.sh` is
  `if [ -e /home/ann/p/WEIGHTED ]; then echo 12; else echo 4; fi > total`.

      only-needed p -o total --save s -- sh run.sh

  It exits with 0 and gives `run.sh` alone, with no warning. Once `p` is moved away, the saved set
  quietly writes `4`. A withheld file's size can be used in the same way.

The right answer is to stop, as it does when a file's contents are read by such a path, or at least to
warn that the set depends on the original. SPEC.md says that the set reproduces in a fresh folder, and
that a necessary sensitive file is flagged (rules 1 and 5). README.md said that the original can't be read.

**2. `--keep docs/` silently passes over a `docs` that's a link to a folder.** The project has `d`
(holding `1`), `wave1/docs/codebook`, `manual/codebook` and a link `wave2/docs` to `../manual`.

    only-needed p --stdout --keep docs/ -- sed s/1/222/ d

The right answer keeps `wave2/docs`, or names it as not kept. The ticket says that patterns are as for
`--output`, and that nothing asked for is left out untold (rule 13). On this project, `-o docs/` and
`-s docs/` both take that link for a folder. The tool exits with 0, keeps only `wave1/docs/codebook`, and
mentions neither the link nor the second codebook. If a link is the only `docs`, the pattern is refused
as covering "no readable file or link".

**3. A kept link that leads to nothing gets no warning, unless it points outside.** The project has
that `d`, and the links `docs/dead` to `missing`, `docs/loop` to `loop`, and `docs/out` to `/nope`. Run
the command of bug 2. All three belong under "Links that are needed but lead to nothing in the
project", since the ticket says that this warning covers kept links. Only `docs/out` is there.

### Gaps for the owner to decide

README.md or NOTES.md allows each of these. I saw each one, and each could hurt a user.

With `--keep`:
- **A sensitive file's backup goes out unflagged.** `-s responses.csv --keep data/` withholds
  `data/responses.csv`, but keeps `responses.csv.xz` and an older `responses.csv.bak` beside it, and exits
  with 0. An output's copies are recognized by those endings. Should a sensitive file's be?
- **A kept README can arrive as a dead link.** If `README.md` links to another file of the project, as
  it does under git-annex, the report says "Kept as asked", but the saved one can't be opened. Should
  the report say that its target was dropped?
- **Some harmless files can't be kept at all.** `docs/codebook.pdf` is "sensitive, and not needed" if
  `.git/lfs/objects` has its bytes, as it does under Git LFS, even with no `-s`. So are `.env.example`,
  and a `LICENSE` with a copy in a sensitive folder. The report says so. This bears on NOTES.md's open
  question, as does a kept sensitive file's being under "Needed", against the ticket's words.
- **A kept archive can stand in for the data.** With an old result in `docs/supp.zip` and a script that
  falls back on it, `--keep docs/` drops the data, with exit code 0. Without `--keep`, the data stayed.
- Editing a kept README during the search ends the study with no set, though nothing reads it.

From before:
- With no old output, an analysis that can't read its data by an absolute path, and falls back on a
  default, is "reproduced" with 0 files and no warning. So is one that finds a cache outside the project,
  even with an old output.
- A saved intermediate file with personal data stands in for its sensitive source, and the exit code is 0.
- Data is dropped if it's behind a loose template (`At *`), a `done` marker in a `--writable` place, or a
  result that's written through a link to one. The report has a line to check, and the exit code is 0.
- `chmod 777` by an absolute path changes the original. The study stops and says so, but doesn't undo it.
- Evidence can quote a sensitive row from standard error, and `--save` puts that report beside the files.
