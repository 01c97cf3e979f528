# doc_examples
This Stet package keeps the examples in a manual true. It's for the authors of tools that have a prompt or a query language. You give it a Markdown document and a function that evaluates one input. It runs each section's examples in a shared session, and tells you which are outdated and which were broken by something earlier. It can also update the outdated ones.

## Checking a manual
Add the package with `stet add DIR my/doc_examples`, where DIR is this folder, and call `check`:

```stet
import my/doc_examples { Reply }

// Your tool. This one keeps a running total.
fn evaluate(edit total: Int, input: Str) -> Reply {
  number = input.to_int() else return :error("not a number")
  total = total.checked_add(number) else return :error("too large")
  :output("{total}")
}

fn main() -> u8 {
  manual = """
    # Totals
        >>> 2
        2
        >>> 3
        5
        >>> three
        error: not a [...]
    """

  // The closure starts a new session.
  report = doc_examples.check(manual, () => 0, evaluate)
  Console.print(report.describe("manual.md"))
  if report.is_ok() { 0 } else { 1 }
}
```

That prints:

```
manual.md:4: note: needs the example at line 2
manual.md: 3 passed, 0 failed, 0 skipped
```

A report is OK if there were examples, none failed and no setup broke. The note is about a hidden dependency, which isn't a failure. A manual with a mistake in it, such as an unclosed fence, is refused with `InvalidDocument` before anything runs.

**Inputs run many times, with earlier examples left out,** to find dependencies and the causes of failures. So each session that you start has to share nothing with the last, which includes resetting any database or folder. A session of n inputs takes about n² evaluations, and up to twice that if some fail. Pass `reruns: false` to run each session once.

## Writing examples
Examples go in fenced or indented code blocks. An example is a prompt, any continuation lines, and then its reply, which runs to the next prompt or the end of the block. With no reply, it has to print nothing. In a reply, `[...]` stands for any text, and `error:` begins an expected error.

Every heading begins a section with a new session. Directives are comments on lines of their own, outside the code:

```markdown
## Bigger totals
<!-- examples: continues Totals -->
<!-- examples: setup
>>> 100
-->
    >>> 1
    106

<!-- examples: skip needs a printer -->
    >>> print
```

- `continues TITLE` starts from where the nearest earlier section with that title ended. With no title, it means the section just before.
- `setup` runs hidden inputs at that point. Any output will do, unless you write a reply.
- `skip`, with a reason if you like, counts the next code block's examples as skipped.

To show a directive to your readers, put it in a fence that has no examples.

## Updating a manual
When your tool's output changes on purpose, `update` writes the new replies for you. With the tool above:

```stet
update = doc_examples.update("    >>> 2\n    two", () => 0, evaluate)
Console.print(update.text)
Console.print(update.describe("manual.md"))
```

That prints:

```
    >>> 2
    2
manual.md:1: updated
manual.md: 1 updated, 0 left
```

It writes no file, so save `update.text` yourself. **Read the changes before you keep them.** An update trusts your tool, so a bug there goes into the manual, and it can delete text that it took for a reply, as [Limits](#limits) explains.

An update leaves a failed example alone if something else may be at fault, and says why. Once you've looked at it, name its prompt's line, as in `only: [4]`, to update just that one. A reply's lines from its first wildcard to its last always stay.

To try both calls on a larger manual, run `stet build demo/main.stet -o tmp/demo`, and then `tmp/demo demo/manual.md` or `tmp/demo --update demo/manual.md`.

## What's proved and what's only tested
**The proofs start from the examples that were found. Reading the Markdown is only tested.** From there, the following is proved for any manual, whatever your tool replies.

- Each example is reported once, at a line that has a prompt, and is counted as passed, failed or skipped. It's skipped exactly when it was marked so or its section wasn't chosen, and a marked example never runs.
- Any other example passes exactly if its reply in its session's first run is of the expected kind, and fits the text around the wildcards. A report is only OK if all the chosen examples that aren't skipped, and all the chosen setup, passed.
- Every run starts a new session. An input only comes after those above it in its own section and the ones that it continues, and never without the setup that's above it there.
- A failure is marked as blocked exactly when setup before it broke in that run, and the report lists that setup. An example is only called broken by an earlier one if it passed in a rerun without that one.
- Nothing runs if the manual, the list of sections or a named line is refused. Otherwise only the chosen sections run, with those that they continue.
- An update lists just the chosen examples that failed. It never updates a blocked one, or a broken one that you didn't name, and if you name any, it updates no others.
- The new text has the same sections, setup, skips and inputs. Each updated example accepts the reply that it failed with, and only begins or ends with a wildcard where it did before. Everything else expects what it did. This is checked on every call, by reading the new text back.

The rest is only tested, mostly against slow models on thousands of generated manuals:

- Examples, headings and directives are found and read rightly, a skip covers the right examples, and a valid manual isn't refused.
- A reply is rightly split at its wildcards, tidied of whitespace, and told to begin or end with a wildcard.
- Hidden dependencies and the other causes are right, and an example is called broken whenever it should be.
- An update changes each example that it should, writes your tool's own words, and keeps every other byte.
- The text of `describe` is right, and test/large.stet's manuals of 100,000 examples take no more evaluations than they should.

The claims are in doc_examples.stet and proved.stet, which has a stand-in tool that may give any reply or fail. Nothing checks that your sessions share nothing, and nothing is proved about time. Each index and sum that isn't proved safe is checked at run time.

## Limits
The package doesn't read all Markdown as your readers see it. Fenced examples outside of lists and notes are the safest.

**An update can delete text that isn't a reply,** and just say "updated":
- An example that's level with the prose of a list item or an indented `!!! note`, as it is at four columns below `1.  Print it:`, takes the rest of that as its reply.
- If the prompt has leading spaces, a note's prose can be taken as a reply even below an example that's further in.
- An unclosed row of tildes in a note can make the rest of the note an example's reply.
- A later prompt that lacks its space, as in `>>>echo b`, is part of the reply above it.
- If a longer fence shows Markdown with an example in it, the rest of that sample is its reply.

**A check can pass without reading an example:**
- A block's first prompt isn't read if it lacks its space, or has a no-break space.
- An unclosed row of tildes in a note can hide a later fence there.
- A fence in a list can be closed early by an indented fence that it shows. That hides the next fence, or gets the manual refused.
- With a `language`, a list item's line that begins with the prompt at four columns hides the fence below it.
- An example isn't read at four columns from a quote's mark if it's in a list there, or in `<pre>` if it isn't indented.
- With a prompt like `"> "`, an example at four columns isn't read just after a list, even an empty one or one inside HTML.
- A skip that's written around its examples, as setup is, skips the next block.

**An input can run when it shouldn't, or in the wrong state:**
- A comment is ordinary if it's too far from a directive to be refused, as with `<!-- examples skip -->`, or if a remark comes first in it. A second directive in a skip's comment is just its reason.
- A directive that you only show in indented code is obeyed if that code goes on to an example.
- Setup ends at the first `-->`, and the rest of it is dropped.
- HTML is read as prose, so `<h2>` begins no section, and nor does a heading at four columns in a list. But `# a comment` in `<pre>` does, so an update can spoil a right reply below it. YAML front matter is read as a heading too.
- Examples still run after setup breaks, and it isn't reported if that's only in a rerun. A rerun may also stop before setup that's below its last example. So make a session safe when you start it, and don't clean up in setup.
- With the wildcard `...`, a reply that begins with it is read as more of the input.

**A result can mislead:**
- An example that needs a skipped one is called outdated. If your tool's ids all shift by one, each example may be called broken by the one above.
- An update says "0 updated, 0 left" if no example failed, even if setup is broken or no examples were found. It also writes your tool's lone CRs into the manual.
- A manual is refused if indented code with no prompt mentions a directive in the middle of a line.

The package has no time limit, and doesn't catch your tool's panics. It can take many seconds on thousands of examples in or below a comment that opens mid-line, or of equal lines between wildcards.

## The finer rules
NOTES.md has the rules that are finer still.

### Calls
| Call | What it returns |
|-|-|
| `check(markdown, start, evaluate, syntax, reruns, sections)` | A `Report`, with `findings`, `broken_setup`, `counts()`, `is_ok()` and `describe(name)`. |
| `update(markdown, start, evaluate, syntax, only, sections)` | An `Update`, with the new `text`, `describe(name)`, and `changes`, which give each failed example's lines and decision. |
| `extract(markdown, syntax)` | The sections and their steps, without running them. |

`syntax` and the arguments after it are optional. If `start` or `evaluate` fails, so does the call. `update` fails with `NotAnExample` if a line in `only` isn't an example's prompt.

### Markers
To change the markers, pass a `Syntax`, such as `Syntax { prompt: "sql> " }`. **Leave a block's indentation out of the prompt,** since a prompt's own spaces aren't taken off its reply.

| Field | Default | Meaning |
|-|-|-|
| `prompt` | `">>> "` | It begins an input. |
| `continuation` | `"... "` | It begins a further line of the input. |
| `error` | `"error:"` | It begins an expected error. Leave it out of your `:error` messages. |
| `wildcard` | `"[...]"` | It stands for any text, even none or several lines. |
| `language` | none | If it's set, only the fences that name this language are read. |

### Choosing sections
To check or update part of a manual, pass its titles, as in `sections: ["Totals"]`. A title chooses every section that has it, but not those under deeper headings. The other examples are counted as skipped. **A section that a chosen one continues still runs,** so it can be named as a cause, and its broken setup fails the check. An empty list, or a title with no examples, fails with `InvalidChoice`.

### Why an example failed
A failure has the first of these causes that applies.

| Cause | Meaning |
|-|-|
| `blocked_by_setup(line)` | Earlier setup in its session broke. |
| `undiagnosed` | Reruns were turned off. |
| `unsteady` | Its reply changed when the session was repeated. A reply with a wildcard gets more leeway. |
| `broken_by(line)` | It passes without that example, or without that one and the passing ones between them. |
| `affected_by(line)` | That example failed too, and this one's reply changes without it. |
| `after_error(line)` | That example got an error in place of its output, so this one may lack its effect. |
| `outdated` | Nothing earlier was found to explain it. The reruns don't try every combination. |

### Why an update left an example
An example is left for the first of these reasons that applies. Naming it in `only` overrides the four with a star.

| Reason | Meaning |
|-|-|
| `blocked` | It's blocked by setup. |
| `not_named` | You passed `only`, and it isn't listed. |
| `broken` ★ | It's broken by an earlier example. |
| `after_failure` ★ | Its cause isn't `outdated`, and an earlier failure in its session was left. |
| `after_skip` ★ | A skipped example is above it in its section, or in one that it continues. |
| `kind_changed` ★ | Output became an error, or the reverse. |
| `wildcard` | Its wildcards can't be kept, with text at each end of the reply that had it. |
| `unsteady` | Once updated, it would fail with the reply that it got when its session was repeated. |
| `unwritable` | The new reply would be misread, perhaps as a prompt, a closing fence or a wildcard. |
