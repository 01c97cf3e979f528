# Reviews

## 2027-01-08, at 329e3d4
I called the package from a program that isn't committed. In its tool, `echo TEXT` prints the text, `set K V` prints nothing, and `get K` prints the value. I tried:
- About 50 manuals by hand: wrapped prose, lists, quotes, front matter, HTML, listings that look like fences or directives, a manual inside a manual, and setup in each position.
- 20,000 generated manuals, in four syntaxes, with tabs, CR LF, wildcards, timings and replies that look like Markdown. None panicked. With no list of titles, each check and update was the same as before that feature. Where replies were steady, a chosen section got the entries that it has in a whole check, and each updated example then passed. No update changed a byte outside the choice.
- Replies of 200,000 lines, 500 sections that continue one, and lists 1,500 deep. The ones that were slow are noted below.
- README.md's two samples of `check`, from another package, and the demo.

### Bugs, worst first
**1. A wrapped line that begins with a number hides the example below it, and the check passes.** The prompt is `"> "`, and `"# "` does the same.

```markdown
The default limit is
10. For example:

    > echo 10
    99

Also:

    > echo b
    b
```

- Right answer: line 4 is outdated, with 1 passed and 1 failed. There's no list here, since in Markdown only an item numbered 1 can interrupt a paragraph. So readers see two code blocks, and README.md says that examples in indented blocks are read. The program does give this answer if "is" is moved to line 2.
- What it did: "1 passed, 0 failed, 0 skipped", and `is_ok()` is true. An update says "0 updated, 0 left". A line such as `2) here:`, which closes a bracket, does the same. With a skip above the paragraph, the *second* block is skipped, so a wrong reply there passes too.

**2. A skipped example runs if a listing with tildes comes between the skip and its fence.** The language is `"sql"`.

````markdown
<!-- examples: skip -->
You may see:

    print(10 / 0)
          ~~~^~~

```sql
>>> echo drop
drop
```
````

- Right answer: 1 skipped, and nothing runs. NOTES.md says that a skip reaches past indented text with no prompt, and its rule 5 says that a marked example never runs. The program does give this answer if line 5 has `^^^^^^`.
- What it did: it gave the tool `echo drop` twice, and reported "1 passed, 0 failed, 0 skipped". With no language, it refuses this manual at line 1, for having nothing to skip.

**3. Setup below the last example is left out of reruns.**

```markdown
<!-- examples: setup
>>> echo begin
-->
    >>> set a 1
    >>> get a
    1
<!-- examples: setup
>>> echo cleanup
-->
```

- Right answer: every run has both pieces of setup. README.md says that setup "is never left out", and so does rule 5 in NOTES.md. An author could rely on that to roll back or clean up.
- What it did: the third run was just `echo begin` and `get a`, with no `echo cleanup`. The report was right. If stopping early is wanted, it's those two sentences that are wrong.

### For the owner to decide
These follow from README.md or NOTES.md, or aren't ruled out there. I saw each of them, and each could hurt a user.

An update can delete text that the author didn't mean as a reply, and just says "updated":
- Below `1.  Print it:`, an example at four columns takes the rest of that item as its reply. An update deleted a paragraph and a nested list, although the real reply was right.
- A later prompt that lacks its space, as in `>>>echo b`, is deleted with its reply.
- If a longer fence shows a sample of Markdown with an example in it, the sample loses its closing fence and the prose below that.

A check can pass without checking a wrong example:
- A block's first prompt isn't read if it lacks its space, or has a no-break space.
- With the prompt `"> "`, an example at four columns just after a real list isn't read. Only NOTES.md says so. Nor is one in `<pre>`.
- An indented listing that only *shows* `<!-- examples: skip -->` skips the next block, even past prose.
- A skip that's written around its examples, as setup is, takes them as its reason and skips the next block.

Inputs can run when they weren't meant to, or with the wrong state:
- `<!-- examples skip -->`, with no colon, lets its example run.
- An indented listing that only shows a setup directive runs that setup.
- In a skipped indented block, a banner that's underlined with `~~~~~~~` and a later row of tildes are read as a fence. The examples below that row run.
- A setup input with `-->` at its end closes the comment, so the setup below it is dropped without a word.
- `<h2>`, or a heading at four columns in a list item, begins no section, so its examples see the state above it.

Smaller things:
- YAML front matter is read as a heading, such as "title: Manual". The empty title is then refused, although there are examples above the first real heading.
- An example that needs a skipped one is called outdated.
- An update of 1,000 replies that are each unwritable because of text outside their examples took 21 s, on a manual of 56 KB. Reading 20,000 examples in one comment that opens after other text took 23 s. An update with 20,000 equal lines between two wildcards, against 200,000 such lines, took 15 s. None of these seems likely in a real manual.

## 2027-01-08, at 337265c
I looked where the review above didn't, with two callers that aren't committed. The tool is the same, and `new` prints how many times its session has had `new`. I tried:
- The reader against a CommonMark renderer, rustdoc's, on 20,000 generated manuals with nested lists, quotes, HTML and three prompts. I read the shortest differences of each kind. None panicked. On 89 real Markdown pages, none was refused, and the two found as many headings.
- 12,000 manuals with a known answer, in sections that continue each other, with and without a choice. Where I spoiled replies, an update gave back the first text exactly. Where I put in examples that overwrite a value, the first of them was blamed, and the broken example was left.
- About 45 manuals by hand: markers with leading spaces, wildcards in updates, several directives in a comment, and setup that needs an example.
- A session that can't be copied, a `start` and an `evaluate` that fail, and an evaluator that runs a program or a check of its own. All worked.
- Paragraphs, tables and inputs of 200,000 lines, an update around 50,000 wildcards, and 400 sections that branch. None took 2 s.

### Bugs, worst first
**1. If the prompt begins with four spaces, an update deletes the prose and the sections below an indented example.** The prompt is `"    >>> "`, as it would be if it were copied from the manual, and I choose `A`.

```markdown
# A

    >>> set a 1

Prose.

# B

More prose.
```

- Right answer: 1 passed, and an update changes nothing. NOTES.md allows a prompt its own leading spaces, and says that an indented block ends at text with fewer steps of four than its prompt. Its rule 13, and the ticket, say that an update changes no byte outside the chosen sections. The program does give this answer if the prompt has three leading spaces.
- What it did: it called line 3 outdated, with all the rest of the manual as its reply. The update said "1 updated, 0 left", and its text ended at line 4. The prose and all of section B were gone.

**2. A fence in a list ends too early, so the next one isn't read and the check passes.** The language is `"sql"`.

````markdown
- Write:

    ```yaml
    help: |
      ```sh
      run
      ```
    ```

    ```sql
    >>> echo 1
    99
    ```

```sql
>>> echo b
b
```
````

- Right answer: line 11 is outdated, with 1 passed and 1 failed. Line 7 is four columns in from its item, so in Markdown it closes nothing. Readers see one block of YAML and two of SQL, and so does the renderer. The program does give this answer if lines 5 to 7 have two more spaces.
- What it did: "1 passed, 0 failed, 0 skipped", and `is_ok()` is true. Without lines 9 to 13 and with no language, it refuses this valid manual at line 8, for an unclosed block. It also refuses one where such lines are in an example's reply.

**3. A line inside `<pre>` begins a section, and an update then spoils a right reply.**

```markdown
# A

    >>> new
    1

<pre>
# a comment
</pre>

    >>> new
    2
```

- Right answer: 2 passed, and an update changes nothing. Readers see one heading, and README.md says "Nothing in HTML counts, such as `<h2>` or `<pre>`". NOTES.md says that HTML is read as prose, so if that's meant to cover this, it's README.md that's wrong.
- What it did: it began a section called "a comment", called line 10 outdated, and updated its reply to `1`. If that reply is `99` and I choose `A`, the check is OK, with 1 passed and 1 skipped. An indented example inside `<pre>` is run, too.

**4. A manual is refused if an indented listing mentions a directive in the middle of a line.**

```markdown
    grep "<!-- examples: skip -->" *.md

Then:

    >>> echo a
    a
```

- Right answer: 1 passed. NOTES.md says "In any code, what looks like a comment is only text, so a directive has to begin its line to be noticed." The program does give this answer if the listing is fenced.
- What it did: it refused line 1, with "a directive can't share its line with other text".

### For the owner to decide
These follow from README.md or NOTES.md, or aren't ruled out there. I saw each of them, and none is listed above.

An update can mislead:
- **It can leave an example that accepts any output.** The manual's reply is the three lines `Rows:`, `[...]` and `3 rows`. If the tool now prints `no rows`, or nothing, the new reply is just `[...]`, and it's called "updated". If the tool prints `Rows:` and `0 rows`, the count is dropped and never checked again.
- It says "0 updated, 0 left" for a manual whose check fails, if the prompt is wrong and no examples were found, or if setup is broken and no example failed.
- It writes a lone CR, as from a progress bar, into the manual. The check passes, but readers see two lines where the package counts one.

Inputs can run when they weren't meant to, or with the wrong state:
- **If setup breaks only in a rerun, the examples below it still run, and nothing is reported.** With the example `set a 1`, the setup `add a 1` and the example `echo drop`, one rerun gave `echo drop` to a session whose setup had just failed. README.md says to rely on setup to make examples safe.
- A comment that has a remark on its first line and `examples: skip` on its second is ordinary, so the example runs.
- A second directive on the next line of a skip's comment, such as `examples: continues A` or `examples: setup`, becomes the skip's reason. It's dropped without a word, and a later example is then called outdated.
- With the wildcard `...`, as in Python's doctest, a reply's first line of `...` is read as a continuation, and adds an empty line to the input.

A check can pass without checking a wrong example:
- In a list inside a quote, an example at four columns from the quote's mark isn't read, although it would be outside the quote.
- With the prompt `"> "`, an indented example isn't read below an empty list item, or below a `<div>` that has a line such as `- x`. Readers see it as code.
- With a `language` set, a list item's line that begins with the prompt at four columns, such as the wrapped prose `$ 5 a month:`, hides the fence below it in that item.

One cause can mislead. If the tool's ids now start at 1 and not 0, each `new` after the first is called broken by the one above it, and an update leaves it.
