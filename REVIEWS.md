# Reviews

## 2027-01-08, at 329e3d4
I called the package from a program that isn't committed. In its tool, `echo TEXT` prints the text, `set K V` prints nothing, and `get K` prints the value. I tried:
- About 50 manuals by hand: wrapped prose, lists, quotes, front matter, HTML, listings that look like fences or directives, a manual inside a manual, and setup in each position.
- 20,000 generated manuals, in four syntaxes, with tabs, CR LF, wildcards, timings and replies that look like Markdown. None panicked. With no list of titles, each check and update was the same as before that feature. Where replies were steady, a chosen section got the entries that it has in a whole check, and each updated example then passed. No update changed a byte outside the choice.
- Replies of 200,000 lines, 500 sections that continue one, and lists 1,500 deep. The ones that were slow are noted below.
- README.md's two samples of `check`, from another package, and the demo.

### Bugs, worst first
**1. A wrapped line that begins with a number hides the example below it, and the check passes.** The prompt is `"> "`, and `"# "` does the same.

```markdown
The default limit is
10. For example:

    > echo 10
    99

Also:

    > echo b
    b
```

- Right answer: line 4 is outdated, with 1 passed and 1 failed. There's no list here, since in Markdown only an item numbered 1 can interrupt a paragraph. So readers see two code blocks, and README.md says that examples in indented blocks are read. The program does give this answer if "is" is moved to line 2.
- What it did: "1 passed, 0 failed, 0 skipped", and `is_ok()` is true. An update says "0 updated, 0 left". A line such as `2) here:`, which closes a bracket, does the same. With a skip above the paragraph, the *second* block is skipped, so a wrong reply there passes too.

**2. A skipped example runs if a listing with tildes comes between the skip and its fence.** The language is `"sql"`.

````markdown
<!-- examples: skip -->
You may see:

    print(10 / 0)
          ~~~^~~

```sql
>>> echo drop
drop
```
````

- Right answer: 1 skipped, and nothing runs. NOTES.md says that a skip reaches past indented text with no prompt, and its rule 5 says that a marked example never runs. The program does give this answer if line 5 has `^^^^^^`.
- What it did: it gave the tool `echo drop` twice, and reported "1 passed, 0 failed, 0 skipped". With no language, it refuses this manual at line 1, for having nothing to skip.

**3. Setup below the last example is left out of reruns.**

```markdown
<!-- examples: setup
>>> echo begin
-->
    >>> set a 1
    >>> get a
    1
<!-- examples: setup
>>> echo cleanup
-->
```

- Right answer: every run has both pieces of setup. README.md says that setup "is never left out", and so does rule 5 in NOTES.md. An author could rely on that to roll back or clean up.
- What it did: the third run was just `echo begin` and `get a`, with no `echo cleanup`. The report was right. If stopping early is wanted, it's those two sentences that are wrong.

### For the owner to decide
These follow from README.md or NOTES.md, or aren't ruled out there. I saw each of them, and each could hurt a user.

An update can delete text that the author didn't mean as a reply, and just says "updated":
- Below `1.  Print it:`, an example at four columns takes the rest of that item as its reply. An update deleted a paragraph and a nested list, although the real reply was right.
- A later prompt that lacks its space, as in `>>>echo b`, is deleted with its reply.
- If a longer fence shows a sample of Markdown with an example in it, the sample loses its closing fence and the prose below that.

A check can pass without checking a wrong example:
- A block's first prompt isn't read if it lacks its space, or has a no-break space.
- With the prompt `"> "`, an example at four columns just after a real list isn't read. Only NOTES.md says so. Nor is one in `<pre>`.
- An indented listing that only *shows* `<!-- examples: skip -->` skips the next block, even past prose.
- A skip that's written around its examples, as setup is, takes them as its reason and skips the next block.

Inputs can run when they weren't meant to, or with the wrong state:
- `<!-- examples skip -->`, with no colon, lets its example run.
- An indented listing that only shows a setup directive runs that setup.
- In a skipped indented block, a banner that's underlined with `~~~~~~~` and a later row of tildes are read as a fence. The examples below that row run.
- A setup input with `-->` at its end closes the comment, so the setup below it is dropped without a word.
- `<h2>`, or a heading at four columns in a list item, begins no section, so its examples see the state above it.

Smaller things:
- YAML front matter is read as a heading, such as "title: Manual". The empty title is then refused, although there are examples above the first real heading.
- An example that needs a skipped one is called outdated.
- An update of 1,000 replies that are each unwritable because of text outside their examples took 21 s, on a manual of 56 KB. Reading 20,000 examples in one comment that opens after other text took 23 s. An update with 20,000 equal lines between two wildcards, against 200,000 such lines, took 15 s. None of these seems likely in a real manual.
