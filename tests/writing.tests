// What an update writes, and what it can't.

import doc_examples { Reply, Syntax, update }
import ./helpers { decisions, manual }
import ./shell { updated }

test "a reply keeps its quote and the manual's line endings" {
  (above, below) = ("> ```\r\n> >>> echo a\\n\\nb\r\n", ">\r\n> >>> set a 1\r\n> ```\r\n")
  expect updated("{above}> old\r\n{below}").text == "{above}> a\r\n>\r\n> b\r\n{below}"
}

test "a manual of one line gains an LF, and no final line ending" {
  expect updated("    >>> echo a").text == "    >>> echo a\n    a"
}

test "an empty line that's left last loses just its own ending, if the manual had no final one" {
  expect updated("    >>> set a 1\n\n    old").text == "    >>> set a 1\n"
}

test "a reply is tidied" {
  input = `>>> echo \n a \nb\n\n`
  expect updated(manual(input)).text == manual("{input} /  a / b")
}

test "an error has its marker, one space and its message" {
  (input, marker) = (`>>> fail   a\n b`, each<Text>("E", "E "))
  expect updated(manual("{input} / {marker}old"), Syntax { error: marker }).text
    == manual("{input} / E a /  b")
  expect updated(manual(">>> fail  / error: old")).text == manual(">>> fail  / error:")
}

test "a reply that would be misread is left" {
  reply = each("```", ">>> a", "... a", "error: a", "a [...]", "<!-- examples: skip -->")
  text = "```\n>>> echo {reply}\nold\n```\n"
  expect decisions(updated(text)) == [(2, :left(:unwritable))] and updated(text).text == text
}

test "but the same reply is written where it can't be" {
  (fence, reply, gap) =
    each<(Text, Text, Text)>(("````", "```", ""), ("~~~", "```", ""), ("```", "... a", "\n"))
  expect updated("{fence}\n>>> echo {reply}\n{gap}old\n{fence}").text
    == "{fence}\n>>> echo {reply}\n{gap}{reply}\n{fence}"
}

test "a reply that would change how the rest is read is left" {
  (text, reply) = each<(Text, Text)>(
    // The paragraph's comment would end there, and hide the example.
    ("Prose <!-- a\n    >>> a\n    old", "-->"),
    // So it would further down, without the blank line.
    ("Prose <!-- a\n    >>> a\n    old\n\n    old\nProse -->", "new"),
    // The manual would be refused, for a directive in that comment.
    ("Prose <!-- a\n    >>> a\n    old", "b <!-- examples: skip -->"),
    // The code would become a fence.
    ("    ~~~\n    >>> a\n    old", "a\n~~~"),
    // A bare prompt is only an example if it has a reply.
    ("\n    >>>\n    old", ""),
    // A quote's mark would take the reply's space.
    (">```\n>>>> a\n>old\n>```", " a"),
  )
  result = update(text, () => 0, (edit _, _) => Reply.output(reply))
  expect decisions(result) == [(2, :left(:unwritable))] and result.text == text
}

test "an unwritable reply holds back only the failures that it may have caused" {
  text = manual(">>> echo a / >>> add b 1 / error: old / >>> echo >>> c / >>> echo d")
  expect decisions(updated(text))
    == [(1, :updated), (2, :updated), (4, :left(:unwritable)), (5, :updated)]
  expect decisions(updated(manual(">>> set a 1 / ok / >>> add a 1 / >>> get a"), Syntax {
    wildcard: "2",
  })) == [(1, :updated), (3, :left(:unwritable)), (4, :left(:after_failure))]
}

test "a reply is only written where it's still code" {
  syntax = Syntax { prompt: "    >>> " }
  text = "    >>> echo a\n    old\n\nProse.\n"
  expect decisions(updated(text, syntax)) == [(1, :left(:unwritable))]
  expect updated("    {text}", syntax).text == "        >>> echo a\n    a\n\nProse.\n"
}
