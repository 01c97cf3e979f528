// Manuals that are easy to read differently from the way that their readers see them.

import doc_examples { InvalidDocument, Role, Syntax, extract }
import ./helpers { skip }

// Each example's input and reply.
fn exchanges(lines: [Str], syntax: Syntax = Syntax {}) -> List<(Text, Text)> {
  examples = extract(lines.join("\n"), syntax).examples()
  examples.map(example => (example.input, copy example.expected.reply.content()))
}

fn roles(lines: [Str]) -> List<Role> {
  extract(lines.join("\n")).examples().map(example => example.role)
}

test "a tab indents as far as four spaces" {
  expect exchanges(["    >>> a", "\t1"]) == [("a", "1")]
}

test "a skip covers a block that mixes tabs and spaces" {
  expect roles([skip, "    >>> a", "\t>>> erase"]) == [:skipped(""), :skipped("")]
}

test "a tab can follow a list item's mark" {
  expect exchanges(["-\t```", "\t>>> a", "\t```"]) == [("a", "")]
}

test "a quote's marks needn't line up" {
  expect exchanges(["> ```", " > >>> a", ">1", "> ```"]) == [("a", "1")]
}

test "a reply keeps its own tabs, and what the margin leaves of one" {
  expect exchanges(["- ```", "  >>> a", "  \t1", "\t2", "  ```"]) == [("a", "\t1\n  2")]
}

fn titles(lines: [Str]) -> List<Text> {
  extract(lines.join("\n")).sections[1..].map(section => section.title)
}

test "a horizontal rule begins no section, whatever is just above it" {
  above = each(
    "- An item\n  that wraps",
    "- An item\n\n  with more",
    "> A quote\nthat wraps",
    "| a |\n|-|\n| b |",
    "[home]: /index.html",
    "***",
  )
  expect titles([above, "---"]) == []
}

test "a quote or a list inside a list isn't an example, even if its mark is the prompt" {
  expect exchanges(["1.  Log in.", "", "    > Take care."], Syntax { prompt: "> " }) == []
  expect exchanges(["* Numbers", "    * Integers"], Syntax { prompt: "* " }) == []
}

test "indented code counts in a quote, and just after an item's mark" {
  expect exchanges([each(">     >>> a\n>     1", "-     >>> a\n      1")]) == [("a", "1")]
}

test "a stray space before a prompt doesn't cut off its reply" {
  expect exchanges(["     >>> a", "    1"]) == [("a", "1")]
}

test "a skip covers a block whose first prompt is indented further than the rest" {
  first = "{" ".repeat(each(5, 8))}>>> a"
  expect roles([skip, first, "    >>> erase"]) == [:skipped(""), :skipped("")]
}

test "tildes that underline some indented code don't hide the rest of the manual" {
  message = "    total + name\n    {each("~~~~~", "~~~~~~^~~~~~")}"
  manual = [message, "# Next", "    >>> a\n    1", "Likewise:\n", message].join("\n")
  expect titles([manual]) == ["Next"] and exchanges([manual]) == [("a", "1")]
}

test "a fence that's left open in a list doesn't join two sections" {
  expect titles(["- ```", "  a", "# Next", "```sql", ">>> b", "```"]) fails InvalidDocument {
    line: 1,
    mistake: :unclosed_fence,
  }
}

test "a directive after other text is never passed over" {
  text = each("Careful. <!--\nexamples: skip -->", "Press ` first. {skip}")
  expect roles([text, "", "    >>> erase"]) fails InvalidDocument {
    line: 1,
    mistake: :directive_shares_line,
  }
}

test "a directive can be quoted in any code span" {
  text = each("Write ``{skip}``.", "Put `a\nb` after `{skip}`.")
  expect roles([text, "", "    >>> a"]) == [:example]
}

test "a comment that begins after other text still hides an example" {
  expect exchanges(["Prose. <!-- old", "    >>> erase", "-->", "    >>> a"]) == [("a", "")]
}

test "but not if its paragraph never closes it, since readers see that as text" {
  below = each("", "\nAnd --> ends it.", "<!-- Reword this. -->")
  expect exchanges(["A comment begins with <!--", "    >>> a", below]) == [("a", "")]
}

test "a comment that's left open doesn't swallow the next directive" {
  opening = each("<!-- Reword this.", "<!-- examples: setup\n>>> a")
  expect roles([opening, "", skip, "    >>> erase"]) fails InvalidDocument {
    line: 1,
    mistake: :unclosed_comment,
  }
}

test "nor does one in indented code swallow the examples below it" {
  expect roles([
    "    <!-- begins one",
    "# Next",
    "    >>> a",
    "<!-- Reword this. -->",
  ]) fails InvalidDocument { line: 1, mistake: :unclosed_comment }
}

test "an empty comment hides nothing" {
  expect roles([each("<!-->", "<!--->"), "    >>> a", "<!-- Reword this. -->"]) == [:example]
}

test "a prompt's own leading spaces aren't indentation" {
  syntax = Syntax { prompt: " in> ", continuation: " ..> " }
  expect exchanges(["```", " in> a", " ..> b", "  1", "```"], syntax) == [("a\nb", "  1")]
}

test "HTML is read as prose, so a heading and an indented example count inside it" {
  lines = ["<h2>A</h2>\n<pre>\n# B\n    >>> a\n    1\n</pre>"]
  expect titles(lines) == ["B"] and exchanges(lines) == [("a", "1")]
}
