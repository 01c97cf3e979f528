# Notes

## Rules that must always hold
1. Each of my examples is counted exactly once, as passed, failed or skipped.
2. A section never sees state from another, unless it declares that it continues it.
3. A failure after broken setup is marked as blocked by that setup, and no other failure is.
4. An example passes only if my tool's reply is the one in the manual, apart from wildcards. An error never passes for output, or output for an error.
5. An example that I marked to be skipped never runs, and no example runs without the setup above it.
6. An example is only said to be broken by an earlier one if a rerun without that one passed.
7. A failure is reported at the line of the document where its prompt is.
8. If I begin a line with a skip in an indented block that has prompts, or in a fence whose examples would run, the manual is refused and nothing runs. So it is if I mistype a skip in one of the ways that are listed below.
9. Whatever my prompt is, an update changes no byte outside the replies that it says it updated, and those are all in the sections that I chose. The new text has the same sections, setup, skips and inputs.
10. If my tool replies as it did, every updated example passes in the new text, and every other passes, fails or is skipped as before.
11. An update never changes a blocked example, or a broken one that I didn't name.
12. An update never makes a reply begin or end with a wildcard where it didn't before.
13. A slip in my list of titles never gives a passing check. An empty list is refused before anything runs, and so is a title unless a section that has it holds an example.

## Other rules

### Prompts and replies
- Replies are compared without regard to CR LF, spaces at the ends of lines, or blank lines at either end. Indentation and blank lines inside a reply count, apart from spaces before an error's message.
- Spaces before a wildcard may be missing where the reply's line ends, and so may those after one that begins an error's message.
- A wildcard on a line of its own stands for at least one line, since the line breaks around it have to match.
- A reply can't have a line that begins with the prompt, or begin with the continuation marker, and output can't begin with the error marker. Put a wildcard in front of such text.
- A marker is matched as it's given, with its trailing space, unless it's alone on its line. If a line fits both the prompt and the continuation marker, the longer one wins. An empty continuation marker means that there is none.
- Text before a block's first prompt is ignored, and so is a bare prompt with no reply.
- A prompt's own leading spaces aren't part of its margin, so they aren't taken off the lines below it, or written there by an update. That holds even if they're the four columns that make the block code.

### Code and headings
- Indentation is measured in columns, with a tab stop at every fourth.
- An indented block begins at a prompt that's four columns in from its quote, its list item or the page's edge. It ends at text that has fewer whole steps of four than any of its prompts so far, not counting their own leading spaces. Whatever the prompt, it ends at text that isn't four columns in.
- In a list, four columns from the page's edge will do, unless the prompt is `>`, `-`, `+`, `*` or `#`, which readers see as Markdown there.
- Where a prompt is four columns in from its list item's text, text after a blank line that isn't four columns in is the item's prose. But if the text above the blank line is already further out than the prompt, as with a prompt that has spaces of its own, the reply goes on.
- As in Markdown, an item only interrupts a paragraph of its own quote or item if it has text, and a bullet or the number 1. Any other such line is wrapped prose.
- Outside of code, fences and comments count at any indentation, and in lists and quotes. A heading doesn't count if its line has four columns of indentation, or the mark of a quote or an item.
- A fence is refused unless it's closed within its quote or list item. If it's indented as code and isn't closed there, it's just code.
- A fence's language begins after any `{` or `{.`, and ends at the first space, comma or brace. The case of A to Z doesn't matter. A fence is also read if its first word is exactly my `language`, as with "{sql}".
- Since HTML is read as prose, an indented example counts inside `<pre>`, and a tag just above `---` is a heading.
- Titles are compared as they're written, with their case and markup. An underlined title is just the line above the underline. What comes before the first heading has the empty title, and so does a heading with no text.

### Comments and directives
- Examples and headings in an ordinary comment are ignored. One that begins after other text is only a comment if its paragraph closes it.
- A directive inside another comment is refused, even if it's in backticks. So is an ordinary comment that leaves its quote, item or indentation before its last line.
- In code, a directive is refused if it begins a line of an indented block that has prompts, of indented code that opens like a fence and is never closed, or of a fence whose examples would run. Elsewhere on those lines it's only text. A fence that's skipped, is in another language or has no examples may show one.
- Any other directive that's indented as code is refused, unless an example follows it before the first text that isn't four columns in, even within its comment. That example may be skipped, but setup, a bare prompt and code that my `language` leaves unread don't count.
- A mistyped directive is refused wherever a directive would be noticed. That's a comment that begins with any extra hyphens, "example" or "examples", a colon and the whole word "skip", "setup" or "continues", in any case and with or without spaces. A line break counts as a space, and a word ends at anything but a letter, a digit or `_`. After a correct `examples:`, a mistyped word is refused as an unknown directive.
- A directive that's mistyped, or indented with no example to follow, is refused at the line where its comment opens.
- `continues` comes at most once in a section, before its setup and examples. Several sections can continue the same one, and don't see each other.
- A `skip` reaches past prose and setup to the next code block, and indented text with no prompt counts as prose. One that isn't followed by examples in its section is refused, unless the next block is in another language.
- A fence that's indented as code and names no language may be two rows that a tool printed. So with no prompt, it counts as prose too. If it has examples, and opens with tildes just below other text, its skip covers the rest of that indented text.

### Checks
- A manual whose examples are all skipped is OK, although nothing was checked.
- An example after broken setup passes if it gives the right reply, and a blocked one counts as failed.
- A hidden dependency is an earlier example that a passing one fails without. Reruns don't report a dependency that either of two examples supplies. An example that a failed one and a passing one each break is called outdated.
- If an example with a wildcard fails again with another reply, it's `broken_by` if a rerun passes, or else `outdated` if no earlier example in its session failed, and only otherwise `unsteady`. A reply that also varies outside its wildcards can be given one of these causes by chance.
- If several examples could be named, `broken_by` names the nearest, and the other causes name the earliest.
- The first run decides whether an example passed. If it fails when the session is repeated, it only gets a note.
- A section that several others continue is run again for each of them that runs. Its examples count in the first of those sessions, and its setup is reported if it breaks in the first run of any.
- Setup blocks only the failures of the run in which it broke, and none if that's a rerun. So the report can have broken setup above a failure that isn't marked as blocked, if that setup only broke in a later session.

### Choosing sections
- The list's order and any repeats don't matter. The whole manual is still read, and line numbers are the whole manual's.
- A mistake in the manual is refused first, then the list, at its first title that has no example, skipped or not, and then a named line.
- Examples outside the choice have no entries of their own in a report's text, but one that ran can be named as a dependency. No rerun is made just to explain one.
- A chosen section's setup always runs at least once. A chosen section with nothing but skipped examples starts no session, even if it continues another.
- In an update, an example that ran outside the choice isn't a skip for `after_skip`. If it failed, it's a failure that was left, for `after_failure`.

### Updates
- An update evaluates just what a check with reruns does. Its text for people has the new text's lines, so that I can name them next time.
- A named line has to be an example's prompt even outside the choice, so a setup's can't be named. Naming an example that passed, is skipped or isn't chosen does nothing, and an empty list of lines updates nothing.
- The first run's reply, tidied, replaces the old reply's lines, or goes just below the input if there were none. Blank lines around the old reply stay. An error is written as my marker without its trailing spaces, one space and the message.
- Each new line has its prompt's indentation and quote marks, with spaces for a list's marker. It has no trailing spaces, and ends as the manual's first line does, or else with LF.
- Around the wildcards, among the choices that keep rule 12, the number of lines above changes as little as it can, then the number below, and fewer lines win a tie.
- The lines that go around wildcards are chosen by the first run's reply alone. If that choice is unsteady or unwritable, no other is tried. So a line of my tool's that looks like a wildcard is unwritable, even at an end of the reply.
- Spaces aren't text beside a wildcard, and nor is the error marker, so `error: [...]` begins with one. An update never puts that marker alone on a line above its message, or moves it to or from a line with a wildcard. If it would have to, the example is left for its wildcard.
- A manual that lacked a final line ending still does, unless an empty line is left last. That line loses just its own ending, so the manual then ends with that of the line above.
