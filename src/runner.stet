// Runs each of a document's sessions, and gathers what they found into one report.

import ./document { Document, Step }
import ./reply { Reply }
import ./report { BrokenSetup, Finding, Outcome, Report }
import ./rerun { investigate }
import ./session { last_sections, may_run, play, reruns_may_run, script_for }
import ./transcript { LineNumber }
import ./verdict { Attempt, Evidence, judge, steps_of }

pub fn run<State, E>(
  document: Document,
  start: fn() -> State fails E,
  evaluate: fn(edit State, Str) -> Reply fails E,
  reruns: Bool,
) -> Report fails E {
  claim if succeeds {
    result.findings.map(finding => finding.example) == document.examples()
  }

  claim before play(script) { may_run(document, script) }

  var outcomes = Map<LineNumber, Outcome>(), broken_setup = Map<LineNumber, BrokenSetup>()
  for section in last_sections(document) {
    script = script_for(document, section)
    if script.all(step => outcomes.has(step.line)) { continue }

    proof reruns_may_run(document, script)
    replies = play(script, start, evaluate)
    attempts = List.filled_by(script.size, at => Attempt { step: script[at], reply: replies[at] })
    prove steps_of(attempts) == script
    evidence: List<Evidence> = if reruns { investigate(attempts, start, evaluate) } else { [] }
    for at, outcome in judge(attempts, evidence) {
      // A section that several others continue is in each of their sessions. An example counts in
      // the first, but setup is reported if it breaks in any, since it may block an example there.
      line = script[at].line
      if not outcomes.has(line) { outcomes[line] = outcome }
      if attempts[at].is_broken_setup() and not broken_setup.has(line) {
        broken_setup[line] = BrokenSetup { step: script[at], reply: replies[at] }
      }
    }
  }

  Report {
    findings: document.examples().map(example => finding_for(example, outcomes)),
    broken_setup: broken_setup.values().sorted_by(setup => setup.step.line),
  }
}

fn finding_for(example: Step, outcomes: Map<LineNumber, Outcome>) -> Finding {
  if example.role is :skipped(_) { return Finding { example, outcome: :skipped } }
  outcome = outcomes.get(example.line) else panic("every section is in some session")
  Finding { example, outcome }
}
