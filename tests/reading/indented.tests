// Where indented code begins and ends, even if its prompt has leading spaces of its own.

import doc_examples { Counts, Syntax, Update, extract }
import ../helpers { causes, decisions }
import ../shell { checked, updated }
import ./summaries { exchanges, titles }

test "a tab indents as far as four spaces" {
  expect exchanges(["    >>> a", "\t1"]) == [("a", "1")]
}

test "a quote or a list inside a list isn't an example, even if its mark is the prompt" {
  expect exchanges(["1.  Log in.", "", "    > Take care."], Syntax { prompt: "> " }) == []
  expect exchanges(["* Numbers", "    * Integers"], Syntax { prompt: "* " }) == []
}

test "indented code counts in a quote, and just after an item's mark" {
  expect exchanges([each(">     >>> a\n>     1", "-     >>> a\n      1")]) == [("a", "1")]
}

test "a stray space before a prompt doesn't cut off its reply" {
  expect exchanges(["     >>> a", "    1"]) == [("a", "1")]
}

test "tildes that underline some indented code don't hide the rest of the manual" {
  message = "    total + name\n    {each("~~~~~", "~~~~~~^~~~~~")}"
  manual = [message, "# Next", "    >>> a\n    1", "Likewise:\n", message].join("\n")
  expect titles([manual]) == ["Next"] and exchanges([manual]) == [("a", "1")]
}

test "a prompt's own four columns don't make the rest of the manual its reply" {
  pad = each("    ", "\t")
  syntax = Syntax { prompt: "{pad}>>> " }
  text = "# A\n\n{pad}>>> set a 1\n\nProse.\n\n# B\n\nMore prose.\n"
  sections = each<List<Text>?>(none, ["A"])
  expect updated(text, syntax, sections: sections) == Update { text, changes: [] }
  expect checked(text, syntax, sections: sections).counts()
    == Counts { passed: 1, failed: 0, skipped: 0 }
  expect checked(text.replace("More prose.", "    >>> set b 2"), syntax).counts()
    == Counts { passed: 2, failed: 0, skipped: 0 }
}

const pads: List<Text> = ["", " ", "   ", "    ", "     ", "\t", "\t\t", "            "]

test "whatever the prompt, an update keeps all that readers see below an indented example" {
  mark = each(">>> ", "> ", "# ")
  syntax = Syntax { prompt: each(pads) + mark }
  (first, margin) =
    each<(Text, Text)>(("", ""), ("> ", "> "), ("- ", "  "), ("10. ", "    "), ("> 1. ", ">    "))
  code = margin + each("    ", "     ")
  above = "# A\n\n{first}Type:\n{margin}\n{code}{mark}set a 1\n"
  below = each<Text>("{margin}\n{margin}{each("", " ", "   ")}Prose.\n\n", "")
    + "{each("", "   ")}# B\n\nMore prose.\n\n    {mark}set b 2\n    old\n"

  result = updated("{above}{code}old\n{below}", syntax, sections: ["A"])
  expect result.text == above + below and result.changes.size == 1
  expect checked(result.text, syntax).counts() == Counts { passed: 1, failed: 1, skipped: 0 }
}

test "a prompt's own four columns aren't taken off a reply that's lined up with it" {
  (text, syntax) = ("    >>> echo a\n    a\n", Syntax { prompt: "    >>> " })
  expect causes(checked(text, syntax)) == [(1, :outdated)]
  result = updated(text, syntax)
  expect decisions(result) == [(1, :left(:unwritable))] and result.text == text
}

test "a prompt is read below a listing that opens like a fence in a quote" {
  expect extract("    >~~~\n    >>> a").examples().map(example => example.input) == ["a"]
}
