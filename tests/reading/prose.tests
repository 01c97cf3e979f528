// Which lines are headings, and which only look like a heading or a list's item.

import doc_examples { Counts, Document, Syntax, extract }
import ../helpers { causes }
import ../shell { checked, updated }
import ./summaries { exchanges, titles }

test "a horizontal rule begins no section, whatever is just above it" {
  above = each(
    "- An item\n  that wraps",
    "- An item\n\n  with more",
    "> A quote\nthat wraps",
    "| a |\n|-|\n| b |",
    "[home]: /index.html",
    "***",
  )
  expect titles([above, "---"]) == []
}

test "HTML is read as prose, so a heading and an indented example count inside it" {
  lines = ["<h2>A</h2>\n<pre>\n# B\n    >>> a\n    1\n</pre>"]
  expect titles(lines) == ["B"] and exchanges(lines) == [("a", "1")]
}

fn limits(wrapped: Str) -> Text {
  "The default limit is\n{wrapped}\n\n    > echo 10\n    99\n\nAlso:\n\n    > echo b\n    b\n"
}

test "a wrapped line that begins with a number doesn't hide the example below it" {
  (text, syntax) = (limits(each("10. For example:", "2) here:")), Syntax { prompt: "> " })
  report = checked(text, syntax)
  expect report.counts() == Counts { passed: 1, failed: 1, skipped: 0 }
  expect causes(report) == [(4, :outdated)]
  expect updated(text, syntax).text == text.replace("99", "10")
}

test "but the number 1 begins a list, so what's below it is a quote" {
  expect checked(limits("1. For example:"), Syntax { prompt: "> " }).counts()
    == Counts { passed: 1, failed: 0, skipped: 0 }
}

// In Markdown, an item can only interrupt a paragraph if it has text, and a bullet or the number 1.
const wrapped_lines: List<Text> = [
  "2. a", "0) a", "10. a", "11.  a", "2. - a", "2.     > a", "10.", "1.", "*", "+",
]

const items: List<Text> = ["1. a", "1) a", "01. a", "- a", "* a", "+ a"]

fn read(lines: [Str]) -> Document { extract(lines.join("\n"), Syntax { prompt: "> " }) }

test "a manual is read the same wherever its prose wraps, unless readers see a list" {
  (first, margin) = each<(Text, Text)>(("", ""), ("> ", "> "), ("- ", "  "), ("3. ", "   "))
  line = each(wrapped_lines + items)
  wrapped = margin + each("", " ") + line
  found = read(["{first}It is", wrapped, margin, "{margin}     > b"]).examples()
  expect found.map(example => example.input) == if items.has(line) { [] } else { ["b"] }
}

test "any number begins an item where there's no paragraph to interrupt" {
  above = each("", "Prose.\n", "# A", "1. a", "- a\nb", "> a", "a | b\n-|-", "```\n```")
  expect read([above, "2. b", "", "    > c"]).examples().is_empty()
}

test "a wrapped line can be underlined as a heading" {
  line = each(wrapped_lines + items)
  titles = read(["It is", line, each("===", "---")]).sections[1..].map(section => section.title)
  expect titles == if items.has(line) { [] } else { [line].list() }
}
