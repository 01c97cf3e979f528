# doc_examples
A Stet package that keeps the examples in a manual true. Give it a Markdown document and a function that evaluates one input. It runs each section's examples in a shared session, and tells you which are outdated and which were broken by something earlier. It can also update the outdated ones.

Add it with `stet add DIR my/doc_examples`, where DIR is this folder, and then:

```stet
import my/doc_examples { Reply }

// Your tool. This one keeps a running total.
fn evaluate(edit total: Int, input: Str) -> Reply {
  number = input.to_int() else return :error("not a number")
  total = total.checked_add(number) else return :error("too large")
  :output("{total}")
}

fn main() -> u8 {
  manual = """
    # Totals
        >>> 2
        2
        >>> 3
        5
        >>> three
        error: not a [...]
    """

  // The closure starts a new session.
  report = doc_examples.check(manual, () => 0, evaluate)
  Console.print(report.describe("manual.md"))
  if report.is_ok() { 0 } else { 1 }
}
```

That prints:

```
manual.md:4: note: needs the example at line 2
manual.md: 3 passed, 0 failed, 0 skipped
```

demo/ checks a calculator's manual, which is wrong on purpose. Build it with `stet build demo/main.stet -o tmp/demo`, and run `tmp/demo demo/manual.md`. To see an update, run `tmp/demo --update demo/manual.md | diff demo/manual.md -`.

## Writing examples
Examples go in fenced or indented code blocks. An example is a prompt, any continuation lines, and then its reply, which runs to the next prompt or the end of the block. With no reply, it has to print nothing. **A block's first prompt isn't read if it lacks its space,** as in `>>>1`, so that example is neither run nor counted. To change the markers, pass a `Syntax`, such as `Syntax { prompt: "sql> " }`. Leave a block's indentation out of the prompt, since a prompt's own spaces aren't taken off its reply.

| Field | Default | Meaning |
|-|-|-|
| `prompt` | `">>> "` | Begins an input. |
| `continuation` | `"... "` | Begins a further line of it. |
| `error` | `"error:"` | Begins a reply that's an expected error. The rest is compared with the message in your `:error`, so leave the marker out of that. |
| `wildcard` | `"[...]"` | Stands for any text in a reply, even none or several lines. |
| `language` | none | If it's set, only fenced blocks that name this language are read. |

A fence's language begins after any `{` or `{.`, and ends at the first space, comma or brace. The case of A to Z doesn't matter. So `SQL`, `sql,linenos` and `{.sql}` all name "sql", but `sqlite` and `text,sql` don't. A fence is also read if its first word is exactly your `language`, as with "{sql}".

Every Markdown heading, of any level, begins a section with a new session, unless it's in a quote or begins a list item. HTML is read as prose, so `<h2>` begins no section, and **a Markdown heading or an indented example counts even inside `<pre>`.** Directives are comments on lines of their own, so readers don't see them:

```markdown
## Bigger totals
<!-- examples: continues Totals -->
<!-- examples: setup
>>> 100
-->
    >>> 1
    106

<!-- examples: skip needs a printer -->
    >>> print
```

- `continues TITLE` starts from where the nearest earlier section with that title ended. With no title, it means the section just before. Several sections can continue the same one, and don't see each other.
- `setup` runs inputs at that point. They aren't examples, and any output will do unless you write a reply.
- `skip`, with a reason if you like, counts the next code block's examples as skipped. **An example that needs a skipped one should get that from setup.** A skipped example is never named as a cause, so the other may be called outdated.

A directive goes outside the code. The manual is refused if one begins a line of an indented block that has prompts, or of a fence whose examples would run. A fence that's skipped, is in another language or has no examples may show directives. If a reply really has such a line, put a wildcard in front.

A directive that's indented as code, four columns in from its quote, its list item's text or the page's edge, is obeyed only if an example follows it before that indented text ends. Otherwise the manual is refused at its line. **So one that you only show is still obeyed if the same listing goes on to an example.** To show a directive safely, put it in a fence that has no examples, indented or not.

A directive inside another comment is refused. A mistyped directive is refused too, wherever a directive would be noticed. That's a comment that begins with any extra hyphens, "example" or "examples", a colon and the whole word "skip", "setup" or "continues", in any case and with or without spaces, such as `<!--- Example: skip --->`. **Any other comment is ordinary, unless it begins with `examples:`.** So the example below `<!-- examples skip -->` or `<!-- exmaples: skip -->` runs.

## Calls
| Call | What it does |
|-|-|
| `check(markdown, start, evaluate, syntax, reruns, sections)` | Returns a `Report`. The last three arguments are optional. It fails with `InvalidDocument`, before anything runs, for a bad, mistyped or misplaced directive, or an unclosed fence or comment. It fails with `InvalidChoice` for a slip in `sections`. If `start` or `evaluate` fails, so does `check`. |
| `update(markdown, start, evaluate, syntax, only, sections)` | Returns an `Update`, as described below. The last three arguments are optional. It fails as `check` does, and with `NotAnExample`, before anything runs, if a line in `only` isn't an example's prompt. |
| `extract(markdown, syntax)` | Returns the sections and their steps, and runs nothing. |
| `report.is_ok()` | Says that there were examples, none failed and no setup broke. |
| `report.counts()`, `report.describe(name)` | Give the three counts, and a text for people. |
| `report.findings`, `report.broken_setup` | Hold each example with its outcome, and each piece of setup that broke. |

An example that passes lists the earlier ones that it fails without, which are its hidden dependencies. One that fails has the first of these causes that applies:

| Cause | Meaning |
|-|-|
| `blocked_by_setup(line)` | Earlier setup in its session broke. |
| `undiagnosed` | Reruns were turned off. |
| `unsteady` | Its reply changed when the whole session was repeated. See below if the manual's reply has a wildcard. |
| `broken_by(line)` | It passes without that example, or without that one and the passing ones between them. |
| `affected_by(line)` | That example failed too, and this one's reply changes without it. |
| `after_error(line)` | That example got an error in place of its output, so this one may lack its effect. Mend that one first. |
| `outdated` | Nothing earlier was found to explain it. The reruns don't try every combination. |

A wildcard says that you know the reply varies, as in `1 in [...] ms`. So if such an example fails again with another reply, it's `broken_by` if a rerun passes, or else `outdated` if no earlier example in its session failed, and only otherwise `unsteady`. A reply that also varies outside its wildcards can be given one of these causes by chance.

**Inputs run many times, with earlier examples left out.** So `start` has to give a session that shares nothing with the last one, which includes resetting any database or folder. No example runs without the setup above it, but a rerun may stop before setup that's below the last example it needs.

**Examples still run after setup breaks,** even if it breaks only in a rerun, which isn't reported. So put whatever makes them safe to run in `start`, or in setup that needs no example.

A session of n inputs takes about n² evaluations, and up to twice that if some fail. Pass `reruns: false` to run each session once. The package has no time limit, and doesn't catch a panic in your evaluator.

## Choosing sections
While you edit part of a manual, pass its titles as `sections`, to `check` or `update`:

```stet
manual = """
  # Totals
      >>> 2
      2
  # Mistakes
      >>> three
      error: not a [...]
  """

report = doc_examples.check(manual, () => 0, evaluate, sections: ["Mistakes"])
Console.print(report.describe("manual.md"))
```

That never evaluates `2`, and prints:

```
manual.md: 1 passed, 0 failed, 1 skipped
```

A title chooses every section that has it, as it's written, with its case and markup. The empty title chooses what comes before the first heading. **A deeper heading begins a section of its own, which you have to list too.** The list's order and any repeats don't matter.

The whole manual is still read, and refused for a mistake anywhere. Then an empty list fails with `InvalidChoice.no_titles`. The first title that no section with an example has, skipped or not, fails with `InvalidChoice.no_examples(title)`. Nothing has run by then.

Examples outside the choice are counted as skipped, and have no entries of their own. Line numbers are the whole manual's. **If a chosen section continues another, that one still runs,** to give it its state. So an example there can be named as a cause or a dependency, and setup that breaks there is reported and fails the check.

An update returns the whole manual, and changes and lists only the chosen sections' failed examples. A line in `only` that's an example outside them does nothing. An example that ran outside the choice doesn't count for `after_skip`, but if it failed, it counts for `after_failure`.

## Updating replies
When your tool's output changes on purpose, `update` writes the new replies for you. It evaluates just what `check` does with reruns, and writes no file. **An update trusts your tool, so read the changes before you keep them.** If the tool has a bug, the bug goes into the manual, and the check then passes.

If the tool above began to print `= 2` and `= 5`:

```stet
update = doc_examples.update(manual, () => 0, evaluate)
io.save("manual.md", update.text)
Console.print(update.describe("manual.md"))
```

That saves the manual with those two replies, and prints:

```
manual.md:2: updated
manual.md:4: updated
manual.md: 2 updated, 0 left
```

`update.changes` has each failed example's `old_line`, its `new_line` and a `decision`, which is `updated` or `left(reason)`. Going down the manual, an example is left for the first of these reasons that applies:

| Reason | Meaning |
|-|-|
| `blocked` | It's blocked by setup. |
| `not_named` | You passed `only`, and it isn't listed. |
| `broken` | It's broken by an earlier example. |
| `after_failure` | Its cause isn't `outdated`, and an earlier failure in its session was left. |
| `after_skip` | A skipped example is above it in its section, or in one that it continues, directly or not. |
| `kind_changed` | Output became an error, or the reverse. |
| `wildcard` | Its wildcards can't be kept, with text at each end of the reply that had it. |
| `unsteady` | Once updated, it would fail with the reply that it got when its session was repeated. |
| `unwritable` | The new reply wouldn't be read back as itself, or would change how the rest is read. It may look like a prompt, a closing fence or a wildcard, for instance. |

To update just some examples, name their prompts' lines, as in `only: [4]`. That says you've looked at them, so `broken`, `after_failure`, `after_skip` and `kind_changed` don't apply. Naming a passing or skipped example does nothing. `describe` gives the new text's lines, so you can name them next time.

The first run's reply, tidied, replaces the old reply's lines, or goes just below the input if there were none. Blank lines around the old reply stay. An error is written as your marker, one space and its message. Each new line has its prompt's indentation and quote marks, with spaces for a list's marker. It has no trailing spaces, and ends as the manual's first line does, or else with LF. A manual that lacked a final line ending still does, unless an empty line is left at its end.

In a reply with wildcards, the lines from the first that has one to the last that has one stay, and only those above and below are replaced. A reply is never made to begin or end with a wildcard unless it did before, and spaces don't count as text. Among the choices that keep to that, the number of lines above changes as little as it can, then the number below, and fewer lines win a tie.

## What's proved
These hold for any document and syntax, whatever your tool replies, even if its replies change from run to run. A *step* is an example or a piece of setup. With no list of titles, every step is *chosen*.

**The proofs start from what `extract` found. Reading the Markdown is only tested.** If it misses an example, the check can pass without it. If it misses a skip or a heading, an example can run when it shouldn't, or see another section's state. REVIEWS.md has manuals where that happens.

**The report**
- It has one finding for each extracted example, in order, and the three counts add up to their number.
- An example is counted as skipped exactly when it was extracted as one to skip, or isn't chosen. Any other was run, after just the steps that it's meant to see, and it passed exactly if its reply in that run was accepted. A failure holds that reply.
- A failure is marked as blocked exactly when setup before it broke in that run, and it names such setup.
- All chosen setup is run. `broken_setup` has all that broke in the first run of any session, and no other.
- `broken_by` names an earlier example of the same session. The failed one did pass in a rerun that lacked the named one, and had every step above it.
- `is_ok()` is true exactly when there are findings, none failed and no setup broke. So it's never true unless every chosen step that isn't skipped got an accepted reply.

**Every run, including the reruns**
- It calls `start` once, and `evaluate` is only ever given that session.
- Its steps come once each, in the document's order. A step only comes after steps of its own section, and of those that it continues, directly or through others.
- No step runs without all of the setup above it in those sections. That setup may have broken. **A rerun may stop at the last example that it needs, so don't rely on setup below that to clean up.**
- An example that was extracted as one to skip never runs, and nothing runs if `extract` refuses the document.

**A list of titles**
- If it's empty, or one of its titles chooses no example, nothing runs, and there's no report or update.
- Every step of every run is in a chosen section that has something to run, or in one that such a section continues.
- An update lists no example outside the chosen sections.

**Lines and replies**
- Each step is on a later line than the one before it, and that line of the document has a prompt on it.
- A reply is accepted exactly when it's of the expected kind, output or error, and fits the text around the wildcards. Spaces before a wildcard may be missing where a line ends, and so may those after one that begins an error's message. If the manual's reply has no wildcard, the two have to be the same once their whitespace is tidied.

**An update**
- It runs the document once, as a check with reruns does, and what's said above of every run holds for its runs too. Nothing runs if a named line isn't an example's prompt.
- It has a change for each chosen example that failed in that run, and for no other.
- It never says that it updated a blocked example. If you pass `only`, it updates none but those, and if you don't, it updates none that's `broken_by` another.
- An updated example did fail in a run, and the setup that it's meant to see passed.
- The new text has the same sections, setup, skips and inputs. Each updated example accepts the reply that it failed with, and only begins or ends with a wildcard where it did before. Every other step, chosen or not, expects the same reply as before. This is checked on every call, by reading the new text back.

**What's only tested**
- Reading a manual: finding each example, heading and directive, with the right input and reply, finding the examples that a skip covers, refusing a directive that's mistyped, misplaced or only shown, and picking the fences in your language. The tests have examples, and 3,600 generated manuals in different layouts.
- Splitting a reply at its wildcards, and tidying its whitespace. These are compared with slow models on all short texts.
- Hidden dependencies, the causes other than `blocked_by_setup` and `broken_by`, and which line is named when several could be. It's also only tested that an example is called broken whenever it should be, and not `outdated`. Most of this is compared with a slow model on 3,000 generated manuals, half of them for a tool that prints timings.
- Which examples an update changes, since one that changed none would meet the claims. That includes leaving an example for the other reasons in the table, such as `after_skip`, the order and new lines of its changes, and that the other examples get the same results in the new text. These are compared with a slow model on 4,000 updates.
- The bytes of an update: that it writes your tool's own words, and leaves your prose and the other sections as they were. That's tested on 2,400 updates of manuals in different layouts, and with prompts that have leading spaces or tabs. Which lines go around the wildcards, and telling whether a reply begins or ends with one, are tested on short replies.
- That chosen examples have the causes and dependencies that they have in a whole check, against the slow model on nearly 2,000 manuals. How many sessions and reruns a choice takes, and which title a refusal gives you, are only tested too.
- That a valid manual and list aren't refused, since the claims about a report say nothing if `check` fails or panics.
- The text of `describe`, the order of `broken_setup`, which session an example counts in if it's in several, and that a session is dropped before the next starts.

Nothing is proved about time. test/large.stet runs manuals of 100,000 examples, and limits the number of evaluations. If a reply is unwritable because of text outside its example, such as an open comment above it, an update reads the whole manual several more times.

`check` and `update` are generic, and are proved for a stand-in tool in proved.stet, whose state is a number and which may give any reply or fail. Nothing checks that your `start` shares nothing with earlier sessions.

Each indexing and sum that the compiler couldn't prove safe is checked at run time, and so is that a section continues an earlier one. The claims are on `check` and `update`, and in proved.stet, and src/rules.stet defines their words.
