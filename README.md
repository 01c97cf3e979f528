# doc_examples
A Stet package that keeps the examples in a manual true. Give it a Markdown document and a function that evaluates one input. It runs each section's examples in a shared session, and tells you which are outdated and which were broken by something earlier.

Add it with `stet add DIR my/doc_examples`, where DIR is this folder, and then:

```stet
import my/doc_examples { Reply }

// Your tool. This one keeps a running total.
fn evaluate(edit total: Int, input: Str) -> Reply {
  number = input.to_int() else return :error("not a number")
  total = total.checked_add(number) else return :error("too large")
  :output("{total}")
}

fn main() -> u8 {
  manual = """
    # Totals
        >>> 2
        2
        >>> 3
        5
        >>> three
        error: not a [...]
    """

  // The closure starts a new session.
  report = doc_examples.check(manual, () => 0, evaluate)
  Console.print(report.describe("manual.md"))
  if report.is_ok() { 0 } else { 1 }
}
```

That prints:

```
manual.md:4: note: needs the example at line 2
manual.md: 3 passed, 0 failed, 0 skipped
```

demo/ checks a calculator's manual, which is wrong on purpose. Build it with `stet build demo/main.stet -o tmp/demo`, and run `tmp/demo demo/manual.md`.

## Writing examples
Examples go in fenced or indented code blocks. An example is a prompt, any continuation lines, and then its reply, which runs to the next prompt or the end of the block. With no reply, it has to print nothing. To change the markers, pass a `Syntax`, such as `Syntax { prompt: "sql> " }`.

| Field | Default | Meaning |
|-|-|-|
| `prompt` | `">>> "` | Begins an input. |
| `continuation` | `"... "` | Begins a further line of it. |
| `error` | `"error:"` | Begins a reply that's an expected error. The rest is compared with the message in your `:error`, so leave the marker out of that. |
| `wildcard` | `"[...]"` | Stands for any text in a reply, even none or several lines. |
| `language` | none | If it's set, only fenced blocks that name this language are read. |

Every heading, of any level, begins a section with a new session. Directives are comments on lines of their own, so readers don't see them:

```markdown
## Bigger totals
<!-- examples: continues Totals -->
<!-- examples: setup
>>> 100
-->
    >>> 1
    106

<!-- examples: skip needs a printer -->
    >>> print
```

- `continues TITLE` starts from where the nearest earlier section with that title ended. With no title, it means the section just before. Several sections can continue the same one, and don't see each other.
- `setup` runs inputs at that point. They aren't examples, and any output will do unless you write a reply.
- `skip`, with a reason if you like, counts the next code block's examples as skipped.

## Calls
| Call | What it does |
|-|-|
| `check(markdown, start, evaluate, syntax, reruns)` | Returns a `Report`. The last two arguments are optional. It fails with `InvalidDocument`, before anything runs, for a bad directive or an unclosed fence or comment. If `start` or `evaluate` fails, so does `check`. |
| `extract(markdown, syntax)` | Returns the sections and their steps, and runs nothing. |
| `report.is_ok()` | Says that there were examples, none failed and no setup broke. |
| `report.counts()`, `report.describe(name)` | Give the three counts, and a text for people. |
| `report.findings`, `report.broken_setup` | Hold each example with its outcome, and each piece of setup that broke. |

An example that passes lists the earlier ones that it fails without, which are its hidden dependencies. One that fails has the first of these causes that applies:

| Cause | Meaning |
|-|-|
| `blocked_by_setup(line)` | Earlier setup in its session broke. |
| `undiagnosed` | Reruns were turned off. |
| `unsteady` | Its reply changed when the whole session was repeated. |
| `broken_by(line)` | It passes without that example, or without that one and the passing ones between them. |
| `affected_by(line)` | That example failed too, and this one's reply changes without it. |
| `after_error(line)` | That example got an error in place of its output, so this one may lack its effect. Mend that one first. |
| `outdated` | Nothing earlier was found to explain it. The reruns don't try every combination. |

**Inputs run many times, with earlier examples left out.** So `start` has to give a session that shares nothing with the last one, which includes resetting any database or folder. Put whatever makes the examples safe to run in `start` or in setup, which is never left out. A session of n inputs takes about n² evaluations, and up to twice that if some fail. Pass `reruns: false` to run each session once. The package has no time limit, and doesn't catch a panic in your evaluator.

## What's proved
- The report has one finding for each extracted example, in order, and the three counts add up to their number.
- The inputs that are chosen for a session come only from its last section and those that it continues, directly or through others. They include all of those sections' setup and examples, and no skipped example. That the runner and its reruns then use just those inputs is only tested.
- When a session is judged, a failure is marked as blocked exactly when earlier setup broke, and it names setup that did. It's never called outdated after an unexpected error. Carrying those verdicts into the report is only tested.
- A reply is accepted exactly when it's of the expected kind, output or error, and fits the text around the wildcards. Splitting at the wildcards and tidying whitespace are only tested.
- The steps that are chosen for a rerun include all of the setup up to where it ends.

Reading Markdown, line numbers, hidden dependencies, the other causes and the report's text are only tested. Outcomes are compared with a slow model on 1,500 generated manuals, and test/large.stet runs manuals of 100,000 examples. That every example which isn't skipped was given an outcome is checked on every call.
