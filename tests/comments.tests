import doc_examples { InvalidDocument, extract }
import ./helpers { skip }

// None of these leaves a code span or a comment open.
const phrases: List<Text> = [
  "a",
  "a\nb",
  "`a`",
  "`a\nb`",
  "``a ` b``",
  "\\`",
  "<!-- a -->",
  "<!-- a\n    >>> b\nc -->",
  "<!-->",
  "`<!--`",
  "`{skip}`",
  "``{skip}``",
  "\\{skip}",
]

test "a paragraph is refused exactly if it has a directive that readers don't see" {
  before = "So {each(phrases)} {each("", "``` ")}"
  after = " {each(phrases)}\n    >>> c"
  expect extract(before + after).examples().map(example => example.input) == ["c"]

  directive = each<Text>(skip, "<!--\nexamples: skip\n-->")
  _ = extract(before + directive + after) catch problem {
    expect problem == InvalidDocument { line: before.lines().size, mistake: :directive_shares_line }
    return
  }

  expect false
}

test "no comment above a skip, open or closed, lets its example run" {
  margin = each("", "    ", "- ", "> ", "Prose. ", "<!-- a --> ")
  comment = each("<!--", "<!-- a\nb", "<!-- examples: setup\n>>> a")
  manual = "{margin}{comment}{each("", ">", "->", "-->")}\n{each("", "\n")}{skip}\n\n    >>> erase"
  document = extract(manual) catch problem {
    expect problem.line == 1
    return
  }

  expect document.examples().map(example => example.role) == [:skipped("")]
}
