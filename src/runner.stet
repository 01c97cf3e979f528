// Runs each of a document's sessions, and gathers what they found into one report.

import ./document { Document, Step }
import ./reply { Reply }
import ./report { Failure, Finding, Outcome, Report }
import ./session { last_sections, play, script_for }
import ./transcript { LineNumber }

pub fn run<State, E>(
  document: Document,
  start: fn() -> State fails E,
  evaluate: fn(edit State, Str) -> Reply fails E,
) -> Report fails E {
  claim if succeeds {
    result.findings.map(finding => finding.example) == document.examples()
  }

  var outcomes = Map<LineNumber, Outcome>()
  for section in last_sections(document) {
    script = script_for(document, section)
    if script.all(step => outcomes.has(step.line)) { continue }

    replies = play(script, start, evaluate)
    for at, step in script {
      // A section that several others continue is in each of their sessions. The first counts.
      if not outcomes.has(step.line) { outcomes[step.line] = judge(step, replies[at]) }
    }
  }

  Report { findings: document.examples().map(example => finding_for(example, outcomes)) }
}

fn judge(step: Step, reply: Reply) -> Outcome {
  if step.expected.accepts(reply) { :passed } else { :failed(Failure { reply }) }
}

fn finding_for(example: Step, outcomes: Map<LineNumber, Outcome>) -> Finding {
  if example.role is :skipped(_) { return Finding { example, outcome: :skipped } }
  outcome = outcomes.get(example.line) else panic("every section is in some session")
  Finding { example, outcome }
}
