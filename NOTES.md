# Notes

## Open questions

- **What counts as an old copy of an output?** The spec doesn't say. Here it's a file that an
  output pattern matches, and also any other file with the same bytes as an output, since an
  analysis could fall back on `backup/final.csv`.
- **Who decides what's sensitive?** The user does, by patterns. Contents aren't searched for
  personal data.
- **How close is "the same results"?** Byte for byte, so an output with a timestamp in it can't be
  compared.

## Rules that must always hold

1. The files that I'm told to share really did reproduce my results, alone, in a fresh folder.
2. An old copy of a result is never staged, so it can't pass for a new one.
3. An analysis that quietly falls back on a default doesn't count as reproducing my results.
4. Every file that's kept comes with what really went wrong when just that file was withheld.
5. Sensitive files are the first to be withheld, and one that proves necessary is flagged by name.
6. My project folder is never changed.
