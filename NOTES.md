# Notes

## Rules that must always hold
1. Each of my examples is counted exactly once, as passed, failed or skipped.
2. A section never sees state from another, unless it declares that it continues it.
3. A failure after broken setup is marked as blocked by that setup, and no other failure is.
4. An example passes only if my tool's reply is the one in the manual, apart from wildcards. An error never passes for output, or output for an error.
5. An example that I marked to be skipped never runs, and no example runs without the setup above it.
6. An example is only said to be broken by an earlier one if a rerun without that one passed.
7. A failure is reported at the line of the document where its prompt is.
8. If I begin a line with a skip in an indented block that has prompts, or in a fence whose examples would run, the manual is refused and nothing runs. So it is if I mistype a skip in one of the ways that README.md lists.
9. Whatever my prompt is, an update changes no byte outside the replies that it says it updated, and those are all in the sections that I chose. The new text has the same sections, setup, skips and inputs.
10. If my tool replies as it did, every updated example passes in the new text, and every other passes, fails or is skipped as before.
11. An update never changes a blocked example, or a broken one that I didn't name.
12. An update never makes a reply begin or end with a wildcard where it didn't before.
13. A slip in my list of titles never gives a passing check. An empty list is refused before anything runs, and so is a title unless a section that has it holds an example.

## Other rules

### Prompts and replies
- Replies are compared without regard to CR LF, spaces at the ends of lines, or blank lines at either end. Indentation and blank lines inside a reply count, apart from spaces before an error's message.
- A wildcard on a line of its own stands for at least one line, since the line breaks around it have to match.
- A reply can't have a line that begins with the prompt, or begin with the continuation marker, and output can't begin with the error marker. Put a wildcard in front of such text.
- A marker is matched as it's given, with its trailing space, unless it's alone on its line. If a line fits both the prompt and the continuation marker, the longer one wins. An empty continuation marker means that there is none.
- Text before a block's first prompt is ignored, and so is a bare prompt with no reply.
- A prompt's own leading spaces aren't part of its margin, so they aren't taken off the lines below it, or written there by an update. That holds even if they're the four columns that make the block code.

### Code and headings
- Indentation is measured in columns, with a tab stop at every fourth.
- An indented block begins at a prompt that's four columns in from its quote, its list item or the page's edge. It ends at text that has fewer whole steps of four than any of its prompts so far, not counting their own leading spaces. Whatever the prompt, it ends at text that isn't four columns in.
- In a list, four columns from the page's edge will do, unless the prompt is `>`, `-`, `+`, `*` or `#`, which readers see as Markdown there.
- Where a prompt is four columns in from its list item's text, text after a blank line that isn't four columns in is the item's prose. But if the text above the blank line is already further out than the prompt, as with a prompt that has spaces of its own, the reply goes on.
- As in Markdown, an item only interrupts a paragraph of its own quote or item if it has text, and a bullet or the number 1. Any other such line is wrapped prose.
- Outside of code, fences and comments count at any indentation, and in lists and quotes. A heading doesn't count if its line has four columns of indentation.
- A fence is refused unless it's closed within its quote or list item. If it's indented as code and isn't closed there, it's just code.
- An underlined title is just the line above the underline, even if that's a tag of HTML. A heading with no text has the empty title.

### Comments and directives
- Examples and headings in an ordinary comment are ignored. One that begins after other text is only a comment if its paragraph closes it.
- A comment ends at the first `-->`, as in HTML, so setup can't contain that.
- A directive inside a comment is refused even if it's in backticks. So is an ordinary comment that leaves its quote, item or indentation before its last line.
- In a fence or an indented block of examples, what looks like a comment is only text, so a directive has to begin its line to be noticed. So it is in indented code that opens like a fence and is never closed. In either kind of indented code it's then refused, even if the block is skipped or a language is set.
- For a directive that's indented as code, the indented text ends at the first text that isn't four columns in, even within its comment. The example that follows may be skipped, but setup, a bare prompt and code that my `language` leaves unread don't count.
- In a mistyped directive, a line break counts as a space, and a word ends at anything but a letter, a digit or `_`. After a correct `examples:`, a mistyped word is refused as an unknown directive.
- A directive that's mistyped, or indented with no example to follow, is refused at the line where its comment opens.
- `continues` comes at most once in a section, before its setup and examples.
- A `skip` reaches past prose and setup to the next code block, and indented text with no prompt counts as prose. One that isn't followed by examples in its section is refused, unless the next block is in another language.
- A fence that's indented as code and names no language may be two rows that a tool printed. So with no prompt, it counts as prose too. If it has examples, and opens with tildes just below other text, its skip covers the rest of that indented text.

### Checks
- A manual whose examples are all skipped is OK, although nothing was checked.
- An example after broken setup passes if it gives the right reply, and a blocked one counts as failed.
- A hidden dependency is only reported, and doesn't fail an example.
- Reruns don't report a dependency that either of two examples supplies. An example that a failed one and a passing one each break is called outdated.
- If several examples could be named, `broken_by` names the nearest, and the other causes name the earliest.
- The first run decides whether an example passed. If it fails when the session is repeated, it only gets a note.
- A section that several others continue is run again for each of them that runs. Its examples count in the first of those sessions, and its setup is reported if it breaks in the first run of any.
- Setup blocks only the failures of the run in which it broke, and none if that's a rerun. So the report can have broken setup above a failure that isn't marked as blocked, if that setup only broke in a later session.
- With a list of titles, no rerun is made just to explain an example outside the choice. A chosen section's setup always runs at least once, and a chosen section with nothing but skipped examples starts no session, even if it continues another.

### Updates
- A mistake in the manual is refused first, then the list of titles, and then a named line.
- A named line has to be an example's prompt even outside the choice, so a setup's can't be named. An empty list of lines updates nothing.
- An error marker's trailing spaces are replaced by the one space.
- The lines that go around wildcards are chosen by the first run's reply alone. If that choice is unsteady or unwritable, no other is tried. So a line of my tool's that looks like a wildcard is unwritable, even at an end of the reply.
- The error marker isn't text before a wildcard, so `error: [...]` begins with one. An update never puts that marker alone on a line above its message, or moves it to or from a line with a wildcard. If it would have to, the example is left for its wildcard.
- If an update leaves an empty line last in a manual that had no final line ending, that line loses just its own ending. So the manual then ends with that of the line above.
