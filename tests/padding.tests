// Prompts that have leading spaces of their own.

import doc_examples { Counts, Syntax, Update }
import ./helpers { causes, decisions }
import ./shell { checked, updated }

test "a prompt's own four columns don't make the rest of the manual its reply" {
  pad = each("    ", "\t")
  syntax = Syntax { prompt: "{pad}>>> " }
  text = "# A\n\n{pad}>>> set a 1\n\nProse.\n\n# B\n\nMore prose.\n"
  sections = each<List<Text>?>(none, ["A"])
  expect updated(text, syntax, sections: sections) == Update { text, changes: [] }
  expect checked(text, syntax, sections: sections).counts()
    == Counts { passed: 1, failed: 0, skipped: 0 }
  expect checked(text.replace("More prose.", "    >>> set b 2"), syntax).counts()
    == Counts { passed: 2, failed: 0, skipped: 0 }
}

const pads: List<Text> = ["", " ", "   ", "    ", "     ", "\t", "\t\t", "            "]

test "whatever the prompt, an update keeps all that readers see below an indented example" {
  mark = each(">>> ", "> ", "# ")
  syntax = Syntax { prompt: each(pads) + mark }
  (first, margin) =
    each<(Text, Text)>(("", ""), ("> ", "> "), ("- ", "  "), ("10. ", "    "), ("> 1. ", ">    "))
  code = margin + each("    ", "     ")
  above = "# A\n\n{first}Type:\n{margin}\n{code}{mark}set a 1\n"
  below = each<Text>("{margin}\n{margin}{each("", " ", "   ")}Prose.\n\n", "")
    + "{each("", "   ")}# B\n\nMore prose.\n\n    {mark}set b 2\n    old\n"

  result = updated("{above}{code}old\n{below}", syntax, sections: ["A"])
  expect result.text == above + below and result.changes.size == 1
  expect checked(result.text, syntax).counts() == Counts { passed: 1, failed: 1, skipped: 0 }
}

test "a reply is only written where it's still code" {
  syntax = Syntax { prompt: "    >>> " }
  text = "    >>> echo a\n    old\n\nProse.\n"
  expect decisions(updated(text, syntax)) == [(1, :left(:unwritable))]
  expect updated("    {text}", syntax).text == "        >>> echo a\n    a\n\nProse.\n"
}

test "a prompt's own four columns aren't taken off a reply that's lined up with it" {
  (text, syntax) = ("    >>> echo a\n    a\n", Syntax { prompt: "    >>> " })
  expect causes(checked(text, syntax)) == [(1, :outdated)]
  result = updated(text, syntax)
  expect decisions(result) == [(1, :left(:unwritable))] and result.text == text
}
