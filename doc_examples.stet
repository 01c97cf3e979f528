// Checks that the worked examples in a Markdown manual are still true, and updates them.

pub module

import ./src/changes
import ./src/choice as choices { choose }
import ./src/document as documents
import ./src/invalid
import ./src/line
import ./src/reply
import ./src/report
import ./src/rules {
  are_allowed, has_right_outcome, is_called_for, is_chosen, is_free_of_slips, is_all_that_broke,
  is_faithful, may_run, was_run, were_sessions_whole,
}
import ./src/runner
import ./src/session { play }
import ./src/syntax as syntaxes
import ./src/updater

pub type LineNumber = line.LineNumber

pub type Marker = syntaxes.Marker

pub type Syntax = syntaxes.Syntax
pub type Reply = reply.Reply
pub type Expected = reply.Expected
pub type Document = documents.Document
pub type Section = documents.Section
pub type Step = documents.Step
pub type Role = documents.Role
pub type InvalidDocument = invalid.InvalidDocument
pub type Mistake = invalid.Mistake
pub type InvalidChoice = choices.InvalidChoice
pub type Report = report.Report
pub type Counts = report.Counts
pub type Finding = report.Finding
pub type Outcome = report.Outcome
pub type Reliance = report.Reliance
pub type Failure = report.Failure
pub type Cause = report.Cause
pub type BrokenSetup = report.BrokenSetup
pub type Update = changes.Update
pub type Change = changes.Change
pub type Decision = changes.Decision
pub type Reason = changes.Reason
pub type NotAnExample = changes.NotAnExample

// Lists a document's sections, setup and examples, without running anything.
pub fn extract(markdown: Str, syntax: Syntax = Syntax {}) -> Document fails InvalidDocument {
  documents.extract(markdown, syntax)
}

// Runs a document's examples, and reports on each.
//
// `start` makes a session that shares nothing with earlier ones, each of which has been dropped by
// then. `evaluate` runs one input in it. An error of the tool's is a Reply. If either function
// fails, the check stops with that failure.
//
// Each session is then rerun with examples left out, which takes time in proportion to the square
// of its length. With `reruns: false` it's run just once, and only broken setup is named as a
// cause.
//
// `sections` has the titles of the sections to check. Examples in the others are counted as
// skipped, and only run if a chosen section continues theirs.
pub fn check<State, E>(
  markdown: Str,
  start: fn() -> State fails E,
  evaluate: fn(edit State, Str) -> Reply fails E,
  syntax: Syntax = Syntax {},
  reruns: Bool = true,
  sections: List<Text>? = none,
) -> Report fails InvalidDocument | InvalidChoice | E {
  // Each example is reported once.
  claim if succeeds {
    extract(markdown, syntax) returns document
      and result.findings.map(finding => finding.example) == document.examples()
  }

  // It's skipped only if the document says so, or it isn't chosen. Any other has the outcome that
  // it earned in a run of its whole session.
  claim if succeeds {
    extract(markdown, syntax) returns document
      and every finding in result.findings { has_right_outcome(document, sections, finding) }
  }

  claim if succeeds {
    extract(markdown, syntax) returns document and were_sessions_whole(document)
  }

  // No chosen setup is passed over, and the report lists just the setup that broke.
  claim if succeeds {
    extract(markdown, syntax) returns document and every step: Step {
      if document.has(step) and step.role is :setup and is_chosen(document, sections, step) {
        was_run(step)
      }
    }
  }

  claim if succeeds { is_all_that_broke(result.broken_setup) }

  // No run shows a step what it isn't meant to see, has a skipped example, or lacks the setup above
  // one of its steps.
  claim before play(script) {
    extract(markdown, syntax) returns document and may_run(document, script)
  }

  // A list with a slip gives no report and runs nothing, and any other runs just what it calls for.
  claim if succeeds {
    extract(markdown, syntax) returns document and is_free_of_slips(document, sections)
  }

  claim before play(script) {
    extract(markdown, syntax) returns document
      and is_free_of_slips(document, sections)
      and is_called_for(document, sections, script)
  }

  document = extract(markdown, syntax)
  runner.run(document, choose(document, sections), start, evaluate, reruns).report
}

// Checks a document as `check` does with reruns, and returns its text with the tool's replies in
// place of the outdated ones. It says what it did with each failed example, and writes no file.
//
// `only` names the prompts' lines of the examples to update. That says you've looked at them, so
// they're updated even if something earlier may be at fault, unless it's setup.
//
// `sections` is as for `check`. The whole text is returned, and only those sections are changed.
pub fn update<State, E>(
  markdown: Str,
  start: fn() -> State fails E,
  evaluate: fn(edit State, Str) -> Reply fails E,
  syntax: Syntax = Syntax {},
  only: List<Int>? = none,
  sections: List<Text>? = none,
) -> Update fails InvalidDocument | InvalidChoice | NotAnExample | E {
  // It runs the document once, just as a check with reruns does.
  claim runner.run.calls.size <= 1
  claim before runner.run(checked, _, _, _, reruns) {
    reruns and extract(markdown, syntax) returns document and identical(checked, document)
  }

  // That run is as a check's: its list of titles has no slip, its sessions are whole, and each
  // finding is an example of the document's with the right outcome.
  claim if succeeds {
    last runner.run returned run
      and extract(markdown, syntax) returns document
      and is_free_of_slips(document, sections)
      and were_sessions_whole(document)
      and every finding in run.report.findings {
        document.has(finding.example)
          and finding.example.role is not :setup
          and has_right_outcome(document, sections, finding)
      }
  }

  // The changes and the new text are true to that run's report.
  claim if succeeds {
    last runner.run returned run
      and are_allowed(result.changes, run.report.findings, only)
      and extract(markdown, syntax) returns document
      and extract(result.text, syntax) returns revised
      and is_faithful(document, revised, result.changes, run.report.findings)
  }

  // Its runs keep the rules of a check's, and there are none if a named line isn't an example's.
  claim before play(script) {
    extract(markdown, syntax) returns document
      and may_run(document, script)
      and is_free_of_slips(document, sections)
      and is_called_for(document, sections, script)
      and if only is some(lines) {
        every line in lines {
          any example in document.examples() { example.line == line }
        }
      }
  }

  document = extract(markdown, syntax)
  choice = choose(document, sections)
  if only is some(lines) { updater.refuse_other_lines(document, lines) }
  run = runner.run(document, choice, start, evaluate, true)
  updater.revise(markdown, syntax, document, run, only)
}
