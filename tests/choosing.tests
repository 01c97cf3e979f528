// Checks and updates of just the sections whose titles are listed.

import doc_examples { Counts, InvalidChoice, InvalidDocument, NotAnExample, Report, Update }
import ./helpers { causes, decisions, manual, skip, verdicts }
import ./shell { Shell, checked, checked_without_session, updated, updated_without_session }

const continues = "<!-- examples: continues -->"
const bad_setup = "<!-- examples: setup / >>> sett a 1 / -->"

const three_sections = "# A / >>> set a 1 / >>> get a / 7 / # B / >>> echo b / b"
  + " / # C / >>> echo c / x / >>> echo d / d"

fn check_titles(lines: Str, titles: List<Text>?, reruns: Bool = true) -> Report {
  checked(manual(lines), reruns: reruns, sections: titles)
}

// The inputs of each session that such a check starts.
fn runs(lines: Str, titles: List<Text>?, reruns: Bool = true) -> List<List<Text>> {
  var shell = Shell {}
  _ = shell.check(manual(lines), reruns: reruns, sections: titles)
  shell.sessions()
}

fn first_runs(lines: Str, titles: List<Text>?) -> List<List<Text>> {
  runs(lines, titles, reruns: false)
}

test "only the chosen section runs, and the others' examples are counted as skipped" {
  report = check_titles(three_sections, ["B"])
  expect report.is_ok() and runs(three_sections, ["B"]) == [["echo b"], ["echo b"]]
  expect report.describe("m.md") == "m.md: 1 passed, 0 failed, 4 skipped"
}

test "the list's order and repeats don't matter, and lines are the whole manual's" {
  report = check_titles(three_sections, ["C", "A", "C"])
  expect causes(report) == [(3, :outdated), (9, :outdated)]
  expect report.counts() == Counts { passed: 2, failed: 2, skipped: 1 }
  expect verdicts(check_titles(three_sections, ["C", "A", "C"], reruns: false)) == verdicts(report)
  expect report == check_titles(three_sections, ["A", "C"])
  expect runs(three_sections, ["C", "A", "C"]) == runs(three_sections, ["A", "C"])
  expect check_titles(three_sections, none).counts() == Counts { passed: 3, failed: 2, skipped: 0 }
}

test "a title chooses every section that has it, and the empty one the top of the manual" {
  lines = ">>> echo a / a / # X / >>> echo b / b / # X / >>> echo c / c"
  expect verdicts(check_titles(lines, ["X"])) == [(1, "skipped"), (4, "passed"), (7, "passed")]
  expect verdicts(check_titles(lines, [""])) == [(1, "passed"), (4, "skipped"), (7, "skipped")]
}

test "a heading with no text has the empty title too" {
  expect first_runs(">>> a / # B / >>> b / # / >>> c", [""]) == [["a"], ["c"]]
}

test "a deeper heading's section isn't chosen with the one above it" {
  expect first_runs("# A / >>> a / ## B / >>> b", ["A"]) == [["a"]]
}

test "the first title without an example is refused before a session starts" {
  expect checked_without_session(manual(three_sections), sections: [
    "B", "c", "D",
  ]) fails :no_examples("c")
  expect checked_without_session(manual(three_sections), sections: [""]) fails :no_examples("")
  expect checked_without_session(manual("# A / ## B / >>> echo b / b"), sections: [
    "A",
  ]) fails :no_examples("A")
  expect checked_without_session(manual("# A / {bad_setup} / # B / >>> b"), sections: [
    "A",
  ]) fails :no_examples("A")
  expect "{InvalidChoice.no_examples("c")}" == "no section with the title 'c' has an example"
}

test "so is an empty list" {
  expect checked_without_session(manual(three_sections), sections: []) fails :no_titles
  expect "{InvalidChoice.no_titles}" == "the list of sections is empty"
}

test "titles are compared as they're written" {
  (lines, slip) =
    ("## The `a` *b* ## / >>> a", each<Text>("The a b", "the `a` *b*", "The `a` *b* "))
  expect first_runs(lines, ["The `a` *b*"]) == [["a"]]
  expect checked_without_session(manual(lines), sections: [slip]) fails :no_examples(_)
}

test "a mistake anywhere in the manual is refused before the list is" {
  lines = "# A / <!-- examples: setpu / >>> sett a 1 / --> / >>> echo a / a / # B / >>> echo b / b"
  expect checked_without_session(
    manual(lines),
    sections: each<List<Text>>(["B"], ["D"], []),
  ) fails InvalidDocument { line: 2, mistake: :unknown_directive }
}

test "setup outside the choice doesn't run" {
  lines = "# A / {bad_setup} / >>> echo a / a / # B / >>> echo b / b"
  report = check_titles(lines, ["B"])
  expect report.is_ok() and report.counts() == Counts { passed: 1, failed: 0, skipped: 1 }
  expect runs(lines, ["B"]) == [["echo b"], ["echo b"]]
}

test "a chosen section's setup runs, even if it has no examples" {
  report = check_titles("# A / {bad_setup} / # A / >>> echo a / a", ["A"])
  expect report.broken_setup.map(setup => setup.step.line) == [3] and not report.is_ok()
}

test "a section of skipped examples can be chosen, and starts no session" {
  report = checked_without_session(
    manual("# A / >>> a / # B / {continues} / {skip} / >>> b"),
    sections: ["B"],
  )
  expect report.is_ok() and report.counts() == Counts { passed: 0, failed: 0, skipped: 2 }
}

test "a chosen section gets the state of one that it continues, whose examples have no entries" {
  lines = "# A / >>> set a 1 / >>> get a / 7 / >>> get a / 1 / # B / {continues} / >>> get a / 1"
  report = check_titles(lines, ["B"])
  expect report.is_ok()
  expect report.describe("m")
    == "m:9: note: needs the example at line 2\nm: 1 passed, 0 failed, 3 skipped"
}

test "an example outside the choice can be a cause" {
  lines = "# A / >>> set a 1 / >>> set a 2 / # B / {continues} / >>> get a / 1"
  expect causes(check_titles(lines, ["B"])) == [(6, :broken_by(3))]
}

test "setup that breaks in a continued section is reported, and blocks" {
  above = "# A / {bad_setup} / # B / {continues}"
  expect causes(check_titles("{above} / >>> get a / 1", ["B"])) == [(7, :blocked_by_setup(3))]

  report = check_titles("{above} / >>> echo b / b", ["B"])
  expect report.broken_setup.map(setup => setup.step.line) == [3] and not report.is_ok()
}

test "a session ends with the last chosen section that has something to run" {
  lines = "# A / >>> a / # B / {continues} / >>> b / # C / {continues} / >>> c"
    + " / # D / <!-- examples: continues B --> / >>> d / # E / {continues} / {skip} / >>> e"
  expect first_runs(lines, ["A"]) == [["a"]]
  expect first_runs(lines, ["B", "E"]) == [["a", "b"]]
  expect first_runs(lines, ["A", "C", "E"]) == [["a", "b", "c"]]
  expect first_runs(lines, ["D", "C"]) == [["a", "b", "c"], ["a", "b", "d"]]
}

test "no rerun is made to explain a failure outside the choice" {
  lines = "# A / >>> echo a / a / >>> b / # B / {continues} / >>> echo c / c"
  whole: List<Text> = ["echo a", "b", "echo c"]
  expect runs(lines, ["B"]) == [whole, whole, ["b", "echo c"], ["echo a", "echo c"]]
}

test "a session that's only needed for its setup is run once" {
  lines = "# A / >>> a / >>> b / # B / {continues} / {bad_setup} / # B / >>> c"
  expect runs(lines, ["B"]) == [["a", "b", "sett a 1"], ["c"], ["c"]]
}

test "having no list can take more sessions than listing every title" {
  from_a = "<!-- examples: continues A -->"
  empty_branch = "# A / >>> a / # B / {from_a} / # B / {from_a} / >>> b"
  expect first_runs(empty_branch, none) == [["a"], ["a", "b"]]
  expect first_runs(empty_branch, ["A", "B"]) == [["a", "b"]]

  only_setup = "# A / {bad_setup} / # A / >>> a"
  expect runs(only_setup, none) == [["sett a 1"], ["sett a 1"], ["a"], ["a"]]
  expect runs(only_setup, ["A"]) == [["sett a 1"], ["a"], ["a"]]
}

test "reruns stop at the last chosen example" {
  lines = "# A / >>> a / # B / {continues} / >>> b / # A / {continues} / {bad_setup}"
  whole: List<Text> = ["a", "b", "sett a 1"]
  expect runs(lines, ["A"]) == [whole, whole]
}

test "an update changes and lists only the chosen sections' failures" {
  text = manual(three_sections)
  result = updated(text, sections: ["C"])
  expect result.text == text.replace("    x\n", "    c\n") and decisions(result) == [(9, :updated)]
}

test "naming an example outside the choice does nothing" {
  text = manual(three_sections)
  result = updated(text, only: [3], sections: ["C"])
  expect result.text == text and decisions(result) == [(9, :left(:not_named))]
  expect updated(text, only: [3, 9], sections: ["C"]) == updated(text, sections: ["C"])
}

test "even if it ran and failed" {
  text = manual("# A / >>> echo a / old / # B / {continues} / >>> echo b / b")
  expect updated(text, only: each<List<Int>?>(none, [2]), sections: ["B"])
    == Update { text, changes: [] }
}

test "an update refuses the lists that a check does, and then a line that isn't a prompt" {
  (text, only) = (manual(three_sections), each<List<Int>?>(none, [4]))
  expect updated_without_session(text, only, ["B", "c", "D"]) fails :no_examples("c")
  expect updated_without_session(text, only, []) fails :no_titles
  expect updated_without_session(text, [4], ["C"]) fails NotAnExample { line: 4 }
}

test "an example that ran outside the choice isn't a skip that holds an update back" {
  below = "# B / {continues} / >>> get a / 7"
  expect decisions(updated(manual("# A / >>> set a 1 / {below}"), sections: ["B"]))
    == [(5, :updated)]
  expect decisions(updated(manual("# A / >>> set a 1 / {skip} / >>> set a 7 / {below}"), sections: [
    "B",
  ])) == [(7, :left(:after_skip))]
}

test "a failure outside the choice holds back just those that it may have caused" {
  text = manual("# A / >>> set a 2 / ok / # B / {continues} / >>> get a / 1 / >>> echo b / old")
  expect decisions(updated(text, sections: ["B"])) == [(6, :left(:after_failure)), (8, :updated)]
  expect decisions(updated(text, sections: ["A", "B"]))
    == [(2, :updated), (6, :updated), (8, :updated)]
  expect decisions(updated(text, only: [6], sections: ["B"]))
    == [(6, :updated), (8, :left(:not_named))]
}

test "it holds them back in each chosen section that continues it" {
  below = "<!-- examples: continues A --> / >>> get a / 1"
  lines = "# A / >>> set a 2 / ok / # B / {below} / # C / {below}"
  report = check_titles(lines, ["B", "C"])
  expect verdicts(report)[0] == (2, "skipped")
  expect causes(report) == [(6, :affected_by(2)), (10, :affected_by(2))]

  result = updated(manual(lines), sections: ["B", "C"])
  expect decisions(result) == [(6, :left(:after_failure)), (10, :left(:after_failure))]
  expect result.text == manual(lines)
}

test "a chosen reply with a timing is only updated if a wildcard covers that" {
  above = "# A / >>> set a 2 / # B / {continues} / >>> time a"
  covered = updated(manual("{above} / Took: / 2 in [...] ms"), sections: ["B"])
  expect decisions(covered) == [(5, :updated)] and covered.text == manual("{above} / 2 in [...] ms")

  text = manual("{above} / Took: / 2 in 0 ms")
  uncovered = updated(text, sections: ["B"])
  expect decisions(uncovered) == [(5, :left(:unsteady))] and uncovered.text == text
}
