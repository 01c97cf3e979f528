// Runs each of a document's sessions, and gathers what they found into one report.

import ./document { Document, Step }
import ./reply { Reply }
import ./report { BrokenSetup, Finding, Outcome, Report }
import ./rerun { investigate, may_blame }
import ./session { is_whole_session, last_sections, may_run, play, reruns_may_run, script_for }
import ./transcript { LineNumber }
import ./verdict { Attempt, Evidence, is_broken, judge, steps_of }

// Whether this is what the attempt at this position of a session deserves.
pub spec fn is_fair(attempts: [Attempt], at: Int, outcome: Outcome) -> Bool {
  0 <= at < attempts.size
    and if attempts[at].step.expected.accepts(attempts[at].reply) {
      outcome is :passed(_)
    } else {
      outcome is :failed(failure)
        and failure.reply == attempts[at].reply
        and (if failure.cause is :blocked_by_setup(line) {
          any earlier in 0..at {
            is_broken(attempts[earlier]) and attempts[earlier].step.line == line
          }
        } else {
          every earlier in 0..at { not is_broken(attempts[earlier]) }
        })
        and if failure.cause is :broken_by(line) { may_blame(attempts, at, line) }
    }
}

// Whether the step was in a session's first run, and deserved this outcome there.
pub spec fn has_earned(step: Step, outcome: Outcome) -> Bool {
  any first_run(_) returned attempts {
    any at, attempt in attempts { attempt.step == step and is_fair(attempts, at, outcome) }
  }
}

pub fn run<State, E>(
  document: Document,
  start: fn() -> State fails E,
  evaluate: fn(edit State, Str) -> Reply fails E,
  reruns: Bool,
) -> Report fails E {
  claim if succeeds {
    result.findings.map(finding => finding.example) == document.examples()
  }

  claim if succeeds {
    every finding in result.findings {
      if finding.example.role is :skipped(_) {
        finding.outcome is :skipped
      } else {
        has_earned(finding.example, finding.outcome)
      }
    }
  }

  claim before first_run(script) { is_whole_session(document, script) }
  claim before play(script) { may_run(document, script) }

  var outcomes = Map<LineNumber, Outcome>(), broken_setup = Map<LineNumber, BrokenSetup>()
  for section in last_sections(document) {
    invariant every step: Step {
      if document.has(step) and outcomes.get(step.line) is some(outcome) {
        has_earned(step, outcome)
      }
    }

    script = script_for(document, section)
    if script.all(step => outcomes.has(step.line)) { continue }

    proof reruns_may_run(document, script)
    attempts = first_run(script, start, evaluate)
    evidence: List<Evidence> = if reruns { investigate(attempts, start, evaluate) } else { [] }
    judged = judge(attempts, evidence)
    prove every at, outcome in judged { is_fair(attempts, at, outcome) }
    prove every at, outcome in judged { has_earned(script[at], outcome) }
    for at, outcome in judged {
      invariant every step: Step {
        if document.has(step) and outcomes.get(step.line) is some(kept) { has_earned(step, kept) }
      }

      // A section that several others continue is in each of their sessions. An example counts in
      // the first, but setup is reported if it breaks in any, since it may block an example there.
      line = script[at].line
      if not outcomes.has(line) { outcomes[line] = outcome }
      if attempts[at].is_broken_setup() and not broken_setup.has(line) {
        broken_setup[line] = BrokenSetup { step: script[at], reply: attempts[at].reply }
      }
    }
  }

  Report {
    findings: document.examples().map(example => finding_for(example, outcomes)),
    broken_setup: broken_setup.values().sorted_by(setup => setup.step.line),
  }
}

// Runs a whole session. This run decides which of its steps passed.
pub fn first_run<State, E>(
  script: [Step],
  start: fn() -> State fails E,
  evaluate: fn(edit State, Str) -> Reply fails E,
) -> List<Attempt> fails E {
  claim play.calls.size <= 1
  claim if succeeds { steps_of(result) == script }
  claim if succeeds {
    any play(played) returned replies {
      played == script and replies == result.map(attempt => attempt.reply)
    }
  }

  replies = play(script, start, evaluate)
  List.filled_by(script.size, at => Attempt { step: script[at], reply: replies[at] })
}

fn finding_for(example: Step, outcomes: Map<LineNumber, Outcome>) -> Finding {
  if example.role is :skipped(_) { return Finding { example, outcome: :skipped } }
  outcome = outcomes.get(example.line) else panic("every section is in some session")
  Finding { example, outcome }
}
