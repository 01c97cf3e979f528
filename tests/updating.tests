// Which examples an update changes, and which it leaves.

import doc_examples { Change, InvalidDocument, Update }
import ./helpers { decisions, manual, skip }
import ./shell { Shell, checked, updated }

test "outdated replies are replaced, removed and added" {
  result = updated(manual(">>> set a 1 / ok / >>> add a 1 / = 2 / >>> get a"))
  expect result.text == manual(">>> set a 1 / >>> add a 1 / 2 / >>> get a / 2")
  expect result.changes == [
    Change { old_line: 1, new_line: 1, decision: :updated },
    Change { old_line: 3, new_line: 2, decision: :updated },
    Change { old_line: 5, new_line: 4, decision: :updated },
  ]
  expect updated(result.text) == Update { text: result.text, changes: [] }
}

test "a broken example is left, and an outdated one below it isn't" {
  result = updated(manual(">>> set a 1 / >>> set a 2 / >>> get a / 1 / >>> get a / 7"))
  expect decisions(result) == [(3, :left(:broken)), (5, :updated)]
  expect result.text == manual(">>> set a 1 / >>> set a 2 / >>> get a / 1 / >>> get a / 2")
}

test "a new error is left, and so is a failure that it may have caused" {
  text = manual(">>> sett a 1 / >>> get a / 1")
  expect decisions(updated(text)) == [(1, :left(:kind_changed)), (2, :left(:after_failure))]
  expect updated(text).text == text
}

test "an error that's gone is left" {
  expect decisions(updated(manual(">>> echo a / error: a"))) == [(1, :left(:kind_changed))]
}

test "an example below a skip is left, in a section that continues it too" {
  text = manual(
    ">>> set a 1 / {skip} / >>> set a 2 / # B / <!-- examples: continues --> / >>> get a / 2"
  )
  expect decisions(updated(text)) == [(6, :left(:after_skip))]
}

test "a skip doesn't reach above itself, or into another section's session" {
  continues = "<!-- examples: continues A -->"
  text =
    manual("# A / # B / {continues} / >>> echo b / {skip} / >>> c / # D / {continues} / >>> echo d")
  expect decisions(updated(text)) == [(4, :updated), (9, :updated)]
}

test "a blocked example is left, and setup is never updated" {
  text = manual("<!-- examples: setup / >>> {each("sett a 1", "echo a / b")} / --> / >>> get a / 1")
  expect updated(text).changes.map(change => change.decision) == [:left(:blocked)]
  expect updated(text).text == text
}

test "an update refuses the manuals that a check does" {
  comment = each<Text>("<!-- a {skip}", "<!-- a / <!-- / examples: skip -->")
  expect updated(manual("{comment} / >>> echo a")) fails InvalidDocument {
    line: 1,
    mistake: :unclosed_comment,
  }
}

test "a reply that changes when its session is repeated is left, even if it's named" {
  text = manual(">>> set a 2 / >>> time a / 2 in 0 ms")
  result = updated(text, only: each<List<Int>?>(none, [2]))
  expect decisions(result) == [(2, :left(:unsteady))] and result.text == text
}

fn with_replies(text: Str, replies: List<Text>) -> Update {
  var shell = Shell { replies }
  shell.update(text)
}

test "so is one that passes when it's repeated, or is unwritable as well" {
  replies = each<List<Text>>(["new", "old"], [">>> 1", ">>> 2"])
  expect decisions(with_replies(manual(">>> next / old"), replies)) == [(1, :left(:unsteady))]
}

test "an example that's in several sessions is judged by the first of them" {
  continues = "<!-- examples: continues A -->"
  text = manual("# A / >>> next / old / # B / {continues} / # C / {continues} / >>> set c 1")
  expect decisions(with_replies(text, ["1", "2", "1"])) == [(2, :left(:unsteady))]
  expect with_replies(text, ["1", "1", "2", "3"]).text == text.replace("old", "1")
}

test "the text for people has the new text's lines, and ends with both counts" {
  result = updated(manual(">>> set a 1 / ok / >>> add a 1 / = 2 / >>> get a"))
  expect result.describe("m") == "m:1: updated\nm:2: updated\nm:4: updated\nm: 3 updated, 0 left"
  expect updated(result.text).describe("m") == "m: 0 updated, 0 left"
  expect updated(manual(">>> sett a 1 / >>> get a / 1"), only: [1]).describe("m")
    == "m:1: updated\nm:3: left: not named\nm: 1 updated, 1 left"
}

test "an update lists nothing for broken setup if no example failed" {
  text = manual("<!-- examples: setup / >>> sett a 1 / --> / >>> echo a / a")
  report = checked(text)
  expect report.counts().passed == 1 and not report.is_ok()
  expect report.broken_setup.map(setup => setup.step.line) == [2]
  expect updated(text) == Update { text, changes: [] }
}
