// Manuals that are easy to read differently from the way that their readers see them.

import doc_examples { Role, Syntax, extract }

// Each example's input and reply.
fn exchanges(lines: [Str], syntax: Syntax = Syntax {}) -> List<(Text, Text)> {
  examples = extract(lines.join("\n"), syntax).examples()
  examples.map(example => (example.input, copy example.expected.reply.content()))
}

fn roles(lines: [Str]) -> List<Role> {
  extract(lines.join("\n")).examples().map(example => example.role)
}

const skip = "<!-- examples: skip -->"

test "a tab indents as far as four spaces" {
  expect exchanges(["    >>> a", "\t1"]) == [("a", "1")]
}

test "a skip covers a block that mixes tabs and spaces" {
  expect roles([skip, "    >>> a", "\t>>> erase"]) == [:skipped(""), :skipped("")]
}

test "a tab can follow a list item's mark" {
  expect exchanges(["-\t```", "\t>>> a", "\t```"]) == [("a", "")]
}

test "a quote's marks needn't line up" {
  expect exchanges(["> ```", " > >>> a", ">1", "> ```"]) == [("a", "1")]
}

test "a reply keeps its own tabs, and what the margin leaves of one" {
  expect exchanges(["- ```", "  >>> a", "  \t1", "\t2", "  ```"]) == [("a", "\t1\n  2")]
}
