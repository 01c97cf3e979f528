// Updates of just the examples whose lines are named.

import doc_examples { NotAnExample, Update }
import ./helpers { decisions, manual, skip }
import ./shell { updated, updated_without_session }

test "a broken example is updated if it's named, and the others are left" {
  result = updated(manual(">>> set a 1 / >>> set a 2 / >>> get a / 1 / >>> get a / 7"), only: [3])
  expect decisions(result) == [(3, :updated), (5, :left(:not_named))]
  expect result.text == manual(">>> set a 1 / >>> set a 2 / >>> get a / 2 / >>> get a / 7")
}

test "so is one whose kind changed" {
  result = updated(manual(">>> sett a 1 / >>> get a / 1"), only: [1])
  expect result.text == manual(">>> sett a 1 / error: unknown command / >>> get a / 1")
  expect decisions(result) == [(1, :updated), (2, :left(:not_named))]
  expect result.changes[1].new_line == 3
}

test "and one after a failure that was left" {
  expect updated(manual(">>> sett a 1 / >>> get a / 1"), only: [2]).text
    == manual(">>> sett a 1 / >>> get a / error: no a")
}

test "and one after a skip" {
  above = ">>> set a 1 / {skip} / >>> set a 2 / # B / <!-- examples: continues --> / >>> get a"
  expect updated(manual("{above} / 2"), only: [6]).text == manual("{above} / 1")
}

test "a blocked example is left as blocked, whether or not it's named" {
  text = manual("<!-- examples: setup / >>> sett a 1 / --> / >>> get a / 1")
  result = updated(text, only: each<List<Int>?>(none, [], [4]))
  expect decisions(result) == [(4, :left(:blocked))] and result.text == text
}

test "naming doesn't get an unwritable reply written" {
  expect decisions(updated(manual(">>> echo >>> a"), only: [1])) == [(1, :left(:unwritable))]
}

test "an empty list updates nothing" {
  expect decisions(updated(manual(">>> echo a"), only: [])) == [(1, :left(:not_named))]
}

test "naming a passing or skipped example does nothing" {
  text = manual(">>> set a 1 / {skip} / >>> get a / 2")
  expect updated(text, only: [3, 1, 3]) == Update { text, changes: [] }
}

test "a line that isn't an example's prompt is refused before a session starts" {
  text = manual(
    ">>> set a 1 / >>> set a 2 / >>> get a / 1 / >>> a / ... b / <!-- examples: setup / >>> c / -->"
  )
  line = each(4, 6, 7, 8, 10, 0, -1, Int.max_value())
  _ = updated_without_session(text, only: [3, line]) catch NotAnExample(problem) {
    expect "{problem}" == "line {line} isn't an example's prompt"
    return
  }

  expect false
}
