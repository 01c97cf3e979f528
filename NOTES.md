# Notes

## Open questions
- **Which kind of document?** SPEC.md names none. We read Markdown, where HTML comments give setup and declarations somewhere to hide.
- **Is hidden setup an example?** We say no. It's in none of the three counts, and broken setup is listed by itself and makes the report bad.
- **Is a blocked example failed or skipped?** We say failed. Examples after broken setup still run, and one that gives the right reply passes.
- **Is a failure after an earlier example's unexpected error outdated?** No rerun can tell, since leaving an example out can't supply the effect that it should have had. We name the earlier error as a possible cause, and don't call the example outdated.
- **Does a hidden dependency fail an example?** We say no, since sections share a session on purpose. It's only reported.

## Rules that must always hold
1. Each of my examples is counted exactly once, as passed, failed or skipped.
2. A section never sees state from another, unless it declares that it continues it.
3. A failure after broken setup is marked as blocked by that setup, and no other failure is.
4. An example passes only if my tool's reply is the one in the manual, apart from wildcards. An error never passes for output, or output for an error.
5. An example that I marked to be skipped never runs, and my setup is never left out of a rerun.
6. An example is only said to be broken by an earlier one if a rerun without that one passed.
7. A failure is reported at the line of the document where its prompt is.
