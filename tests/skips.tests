// How far a skip reaches, where indented code looks like a fence.

import doc_examples { Counts, Reply, Syntax, check }

const skip = "<!-- examples: skip -->"

fn never_start() -> Int { panic("a session started") }

fn counts_without_session(lines: [Str], syntax: Syntax) -> Counts {
  check(lines.join("\n"), never_start, (edit _, _) => Reply.output(""), syntax).counts()
}

fn skipped(count: Int) -> Counts { Counts { passed: 0, failed: 0, skipped: count } }

test "a skip reaches past a listing that's underlined with tildes" {
  listing = "You may see:\n\n    print(10 / 0)\n          ~~~^~~\n"
  syntax = each(Syntax { language: "sql" }, Syntax {})
  expect counts_without_session([skip, listing, "```sql\n>>> echo drop\ndrop\n```"], syntax)
    == skipped(1)
}

test "a skip covers all of an indented session whose banner is underlined with tildes" {
  session = "    Banner\n    ~~~~~~\n    >>> echo a\n    ~~~~~~\n    >>> echo drop"
  expect counts_without_session([skip, session], Syntax {}) == skipped(2)
}
