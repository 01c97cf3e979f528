// How far a skip reaches.

import doc_examples { Counts, InvalidDocument, Syntax, extract }
import ../helpers { skip, with_margin }
import ../shell { checked_without_session }
import ./summaries { roles }

test "a skip covers a block that mixes tabs and spaces" {
  expect roles([skip, "    >>> a", "\t>>> erase"]) == [:skipped(""), :skipped("")]
}

test "a skip covers a block whose first prompt is indented further than the rest" {
  first = "{" ".repeat(each(5, 8))}>>> a"
  expect roles([skip, first, "    >>> erase"]) == [:skipped(""), :skipped("")]
}

fn counts_without_session(lines: [Str], syntax: Syntax) -> Counts {
  checked_without_session(lines.join("\n"), syntax).counts()
}

fn skipped(count: Int) -> Counts { Counts { passed: 0, failed: 0, skipped: count } }

test "a skip reaches past a listing that's underlined with tildes" {
  listing = "You may see:\n\n    print(10 / 0)\n          ~~~^~~\n"
  syntax = each(Syntax { language: "sql" }, Syntax {})
  expect counts_without_session([skip, listing, "```sql\n>>> echo drop\ndrop\n```"], syntax)
    == skipped(1)
}

test "a skip covers all of an indented session whose banner is underlined with tildes" {
  session = "    Banner\n    ~~~~~~\n    >>> echo a\n    ~~~~~~\n    >>> echo drop"
  expect counts_without_session([skip, session], Syntax {}) == skipped(2)
}

// Lines that a compiler or a shell may print.
const listed: List<Text> = ["a", "", "~~~", "      ~~~^~~", "~~~~ ^", "```", "- ```", ">~~~", "# a"]

test "no listing without a prompt keeps a skip from its examples" {
  syntax = each(Syntax { language: "sql" }, Syntax {})
  margin = each("    ", "\t", ">     ")
  listing = with_margin(margin, [each(listed), each(listed), each(listed)])
  expect counts_without_session([skip, "", listing, "", "```sql\n>>> a\n```"], syntax) == skipped(1)
}

test "no lines in a skipped session let a later example of it run" {
  banner = "Banner\n{each("~~~", "  ~~~^~~", "---")}"
  (first, second, third) = (each(listed), each(listed), each(listed))
  lines = [banner, ">>> a", first, second, ">>> b", third, ">>> c"]

  // Outside of code, these marks are a fence in a quote, and the prompt between them is its text.
  has_quoted_fence =
    banner != "Banner\n---" and first == "~~~" and second == ">~~~" and third == ">~~~"
  expect counts_without_session([skip, with_margin(each("    ", ">     "), lines)], Syntax {})
    == skipped(if has_quoted_fence { 2 } else { 3 })
}

test "an indented fence takes a skip for itself, if it has examples or names a language" {
  (fence, content) = each<(Text, Text)>(
    ("```sh", "ls"),
    ("~~~sh", "ls"),
    ("~~~\{.sh}", "ls"),
    ("```", ">>> a"),
    ("~~~", ">>> a"),
  )
  note = with_margin("    ", [fence, content, fence.first_bytes(3), "", "~~~sql\n>>> b\n~~~"])
  manual = [skip, "!!! note\n", note].join("\n")
  for syntax in [Syntax { language: "sql" }, Syntax {}] {
    if content == "ls" and syntax.language is none {
      expect extract(manual) fails InvalidDocument { line: 1, mistake: :nothing_to_skip }
    } else {
      expect extract(manual, syntax).examples().last()?.role == :example
    }
  }
}

test "a skipped session's skip ends with its indented text" {
  session = with_margin("    ", ["Banner\n~~~\n>>> a\n~~~\n>>> b"])
  expect extract([skip, session, "Then:", "    >>> c"].join("\n"))
      .examples()
      .map(example => example.role)
    == [:skipped(""), :skipped(""), :example]
}
