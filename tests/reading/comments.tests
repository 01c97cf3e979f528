// What a comment hides, and the directives that it mustn't.

import doc_examples { InvalidDocument, extract }
import ../helpers { skip, verdicts, with_margin }
import ../shell { check_lines }
import ./summaries { exchanges, refusal, roles }

test "a directive after other text is never passed over" {
  text = each("Careful. <!--\nexamples: skip -->", "Press ` first. {skip}")
  expect roles([text, "", "    >>> erase"]) fails InvalidDocument {
    line: 1,
    mistake: :directive_shares_line,
  }
}

test "a directive can be quoted in any code span" {
  text = each("Write ``{skip}``.", "Put `a\nb` after `{skip}`.")
  expect roles([text, "", "    >>> a"]) == [:example]
}

test "a comment that begins after other text still hides an example" {
  expect exchanges(["Prose. <!-- old", "    >>> erase", "-->", "    >>> a"]) == [("a", "")]
}

test "but not if its paragraph never closes it, since readers see that as text" {
  below = each("", "\nAnd --> ends it.", "<!-- Reword this. -->")
  expect exchanges(["A comment begins with <!--", "    >>> a", below]) == [("a", "")]
}

test "a comment that's left open doesn't swallow the next directive" {
  opening = each("<!-- Reword this.", "<!-- examples: setup\n>>> a")
  expect roles([opening, "", skip, "    >>> erase"]) fails InvalidDocument {
    line: 1,
    mistake: :unclosed_comment,
  }
}

test "nor does one in indented code swallow the examples below it" {
  expect roles([
    "    <!-- begins one",
    "# Next",
    "    >>> a",
    "<!-- Reword this. -->",
  ]) fails InvalidDocument { line: 1, mistake: :unclosed_comment }
}

test "an empty comment hides nothing" {
  expect roles([each("<!-->", "<!--->"), "    >>> a", "<!-- Reword this. -->"]) == [:example]
}

// None of these leaves a code span or a comment open.
const phrases: List<Text> = [
  "a",
  "a\nb",
  "`a`",
  "`a\nb`",
  "``a ` b``",
  "\\`",
  "<!-- a -->",
  "<!-- a\n    >>> b\nc -->",
  "<!-->",
  "`<!--`",
  "`{skip}`",
  "``{skip}``",
  "\\{skip}",
]

test "a paragraph is refused exactly if it has a directive that readers don't see" {
  before = "So {each(phrases)} {each("", "``` ")}"
  after = " {each(phrases)}\n    >>> c"
  expect extract(before + after).examples().map(example => example.input) == ["c"]

  directive = each<Text>(skip, "<!--\nexamples: skip\n-->")
  _ = extract(before + directive + after) catch problem {
    expect problem == InvalidDocument { line: before.lines().size, mistake: :directive_shares_line }
    return
  }

  expect false
}

test "no comment above a skip, open or closed, lets its example run" {
  margin = each("", "    ", "- ", "> ", "Prose. ", "<!-- a --> ")
  comment = each("<!--", "<!-- a\nb", "<!-- examples: setup\n>>> a")
  manual = "{margin}{comment}{each("", ">", "->", "-->")}\n{each("", "\n")}{skip}\n\n    >>> erase"
  document = extract(manual) catch problem {
    expect problem.line == 1
    return
  }

  expect document.examples().map(example => example.role) == [:skipped("")]
}

const unclosed = "this comment isn't closed within its margin, and before the next directive"

test "a directive inside another comment is refused" {
  comment = each<Text>(
    "<!-- a {skip}",
    "<!-- a\n<!--\nexamples: skip -->",
    "<!-- a\n> <!--\n> examples: skip -->",
    "<!-- a\n{skip} <!-- b -->",
    "<!-- a <!-- b <!-- examples: skip <!-- c -->",
    "<!-- a `{skip}` -->",
    "<!-- examples: skip <!-- examples: continues -->",
  )
  expect refusal(["", with_margin(each("", "> ", "    "), [comment]), "", "    >>> set a 1"])
    == "line 2: {unclosed}"
}

test "so is one inside a comment that begins after other text" {
  before = each("Prose", "# A", "<!-- a -->")
  expect refusal(["{before} <!-- b {each<Text>(skip, "`{skip}`")}", "", "    >>> set a 1"])
    == "line 1: a directive can't share its line with other text"
  expect refusal(["Prose <!-- a", "b <!--", "examples: skip -->", "", "    >>> set a 1"])
    == "line 2: a directive can't share its line with other text"
}

test "a comment may have an ordinary one inside it, and a quoted directive after it" {
  comment = each<Text>("<!-- a <!-- b --> `{skip}`", "<!-- a <!--> examples: skip")
  expect verdicts(check_lines(["{each("", "Prose ")}{comment}", "", "    >>> set a 1"]))
    == [(3, "passed")]
}
