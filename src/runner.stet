// Runs each of a document's sessions, and gathers what they found into one report.

import ./document { Document, Step, lines_are_unique }
import ./reply { Reply }
import ./report { BrokenSetup, Finding, Outcome, Report }
import ./rerun { investigate, may_blame }
import ./session {
  follows, is_whole_session, last_sections, may_run, may_see_step, play, reruns_may_run, script_for,
}
import ./transcript { LineNumber }
import ./verdict { Attempt, Evidence, is_broken, judge, steps_of }

// Whether this is what the attempt at this position of a session deserves.
pub spec fn is_fair(attempts: [Attempt], at: Int, outcome: Outcome) -> Bool {
  opaque

  0 <= at < attempts.size
    and if attempts[at].step.expected.accepts(attempts[at].reply) {
      outcome is :passed(_)
    } else {
      outcome is :failed(failure)
        and failure.reply == attempts[at].reply
        and (if failure.cause is :blocked_by_setup(line) {
          any earlier in 0..at {
            is_broken(attempts[earlier]) and attempts[earlier].step.line == line
          }
        } else {
          every earlier in 0..at { not is_broken(attempts[earlier]) }
        })
    }
}

// In a whole session, a step follows just those that are before it.
pub proof fn whole_sessions_follow(document: Document, attempts: [Attempt], at: Int) {
  about is_complete(document, attempts), attempts[at]

  claim if is_complete(document, attempts) and 0 <= at < attempts.size {
    attempts[at].step.role is not :skipped(_)
      and document.has(attempts[at].step)
      and (every before in 0..at { follows(document, attempts[at].step, attempts[before].step) })
      and every earlier: Step {
        if follows(document, attempts[at].step, earlier) {
          any before in 0..at { attempts[before].step == earlier }
        }
      }
  }
}

pub spec fn is_complete(document: Document, attempts: [Attempt]) -> Bool {
  is_whole_session(document, steps_of(attempts))
}

// Whether the step was in a session's first run, and deserved this outcome there.
pub spec fn has_earned(step: Step, outcome: Outcome) -> Bool {
  any first_run(_) returned attempts {
    any at, attempt in attempts {
      attempt.step == step
        and is_fair(attempts, at, outcome)
        and if outcome is :failed(failure) and failure.cause is :broken_by(line) {
          may_blame(attempts, at, line)
        }
    }
  }
}

// Whether the step was in a session's first run.
pub spec fn was_run(step: Step) -> Bool {
  any first_run(_) returned attempts {
    any attempt in attempts { attempt.step == step }
  }
}

// Whether this setup got this reply in a session's first run, and shouldn't have.
pub spec fn has_broken(setup: BrokenSetup) -> Bool {
  any first_run(_) returned attempts {
    any attempt in attempts {
      is_broken(attempt) and attempt.step == setup.step and attempt.reply == setup.reply
    }
  }
}

// Whether the list has the setup that broke in any session's first run, and no other.
pub spec fn is_all_that_broke(listed: [BrokenSetup]) -> Bool {
  (every setup in listed { has_broken(setup) }) and every first_run(_) returned attempts {
    every attempt in attempts {
      if is_broken(attempt) {
        any setup in listed { setup.step == attempt.step }
      }
    }
  }
}

// Whether each first run had all that its steps are meant to see, and nothing else.
pub spec fn were_sessions_whole(document: Document) -> Bool {
  every first_run(_) returned attempts { is_complete(document, attempts) }
}

pub fn run<State, E>(
  document: Document,
  start: fn() -> State fails E,
  evaluate: fn(edit State, Str) -> Reply fails E,
  reruns: Bool,
) -> Report fails E {
  claim if succeeds {
    result.findings.map(finding => finding.example) == document.examples()
  }

  claim if succeeds {
    every finding in result.findings {
      if finding.example.role is :skipped(_) {
        finding.outcome is :skipped
      } else {
        has_earned(finding.example, finding.outcome)
      }
    }
  }

  claim if succeeds { is_all_that_broke(result.broken_setup) }
  claim if succeeds {
    every step: Step {
      if document.has(step) and step.role is not :skipped(_) { was_run(step) }
    }
  }

  claim if succeeds { were_sessions_whole(document) }
  claim before play(script) { may_run(document, script) }

  proof lines_are_unique(document)
  var tally = Tally {}
  ends = last_sections(document)
  for done, section in ends {
    invariant tally.is_true_to_the_runs(document)
    invariant were_sessions_whole(document)
    invariant every end in ends[..done] {
      every step: Step {
        if may_see_step(document.sections, end, step) and step.role is not :skipped(_) {
          tally.outcomes.has(step.line)
        }
      }
    }

    script = script_for(document, section)
    if script.all(step => tally.outcomes.has(step.line)) { continue }

    proof reruns_may_run(document, script)
    attempts = first_run(script, start, evaluate)
    evidence: List<Evidence> = if reruns { investigate(attempts, start, evaluate) } else { [] }
    outcomes = judge(attempts, evidence)
    prove every at, outcome in outcomes { is_fair(attempts, at, outcome) }
    prove every at, outcome in outcomes { has_earned(script[at], outcome) }
    prove every at, attempt in attempts {
      attempt.step == script[at] and document.has(attempt.step)
    }

    tally.add(attempts, outcomes)
    prove every step in script { tally.outcomes.has(step.line) }
  }

  prove every step: Step {
    if document.has(step) and step.role is not :skipped(_) { tally.outcomes.has(step.line) }
  }

  tally.report(document)
}

// What the sessions so far have found, by the line of each step.
type Tally {
  outcomes: Map<LineNumber, Outcome> = Map(),
  broken_setup: Map<LineNumber, BrokenSetup> = Map(),
}

// A section that several others continue is in each of their sessions. An example counts in the
// first, but setup is reported if it breaks in any, since it may block an example there.
fn Tally.add(edit self, attempts: [Attempt], outcomes: [Outcome]) {
  require outcomes.size == attempts.size

  claim @has_added(old self, attempts, outcomes)

  for at, attempt in attempts {
    invariant @has_added(old self, attempts[..at], outcomes)

    line = attempt.step.line
    if not @outcomes.has(line) { @outcomes[line] = outcomes[at] }
    if attempt.is_broken_setup() and not @broken_setup.has(line) {
      @broken_setup[line] = BrokenSetup { step: attempt.step, reply: attempt.reply }
    }
  }
}

fn Tally.report(self, document: Document) -> Report {
  proved require every step: Step {
    if document.has(step) and step.role is not :skipped(_) { @outcomes.has(step.line) }
  }

  claim result.findings.map(finding => finding.example) == document.examples()
  claim every finding in result.findings {
    document.has(finding.example)
      and if finding.example.role is :skipped(_) {
        finding.outcome is :skipped
      } else {
        @outcomes.get(finding.example.line) == finding.outcome
      }
  }

  claim every setup in result.broken_setup {
    any _, kept in @broken_setup { kept == setup }
  }

  claim every _, setup in @broken_setup { result.broken_setup.has(setup) }

  Report {
    findings: document.examples().map(example => finding_for(example, @outcomes)),
    broken_setup: @broken_setup.values().sorted_by(setup => setup.step.line),
  }
}

// Whether it has all that it had before, something for each attempt, and nothing else.
spec fn Tally.has_added(self, before: Tally, attempts: [Attempt], outcomes: [Outcome]) -> Bool {
  attempts.size <= outcomes.size
    and (every line, outcome in before.outcomes { @outcomes.get(line) == outcome })
    and (every line, setup in before.broken_setup { @broken_setup.get(line) == setup })
    and (every attempt in attempts {
      @outcomes.has(attempt.step.line)
        and if is_broken(attempt) { @broken_setup.has(attempt.step.line) }
    })
    and (every line, outcome in @outcomes {
      before.outcomes.has(line)
        or any at, attempt in attempts { attempt.step.line == line and outcomes[at] == outcome }
    })
    and every line, setup in @broken_setup {
      before.broken_setup.has(line) or any attempt in attempts {
        is_broken(attempt)
          and attempt.step.line == line
          and attempt.step == setup.step
          and attempt.reply == setup.reply
      }
    }
}

spec fn Tally.is_true_to_the_runs(self, document: Document) -> Bool {
  (every step: Step {
    if document.has(step) and @outcomes.get(step.line) is some(outcome) {
      has_earned(step, outcome)
    }
  })
    and (every line, setup in @broken_setup {
      setup.step.line == line and document.has(setup.step) and has_broken(setup)
    })
    and every first_run(_) returned attempts {
      every attempt in attempts {
        document.has(attempt.step)
          and if is_broken(attempt) { @broken_setup.has(attempt.step.line) }
      }
    }
}

// Runs a whole session. This run decides which of its steps passed.
pub fn first_run<State, E>(
  script: [Step],
  start: fn() -> State fails E,
  evaluate: fn(edit State, Str) -> Reply fails E,
) -> List<Attempt> fails E {
  claim play.calls.size <= 1
  claim if succeeds { steps_of(result) == script }
  claim if succeeds {
    any play(played) returned replies {
      played == script and replies == result.map(attempt => attempt.reply)
    }
  }

  replies = play(script, start, evaluate)
  List.filled_by(script.size, at => Attempt { step: script[at], reply: replies[at] })
}

fn finding_for(example: Step, outcomes: Map<LineNumber, Outcome>) -> Finding {
  proved require example.role is :skipped(_) or outcomes.has(example.line)

  claim never panics

  if example.role is :skipped(_) { return Finding { example, outcome: :skipped } }
  outcome = outcomes.get(example.line) else panic("every section is in some session")
  Finding { example, outcome }
}
