// Runs and judges the sessions that a choice of sections calls for.

import ./choice { Choice }
import ./document { Document, Step, is_ascending }
import ./reply { Reply }
import ./report { Report }
import ./rerun { investigate }
import ./rules {
  has_broken, has_earned, is_all_that_broke, is_rerun_of, may_run, may_see_step, reruns_may_run,
  serves, was_run, were_sessions_whole,
}
import ./session { last_sections, play, script_for }
import ./tally { Tally }
import ./verdict { Attempt, Evidence, JudgedSession, judge, steps_of }

// The tally knows of every step that ran, even those outside the choice, which the report counts as
// skipped.
pub data Run { report: Report, tally: Tally }

pub fn run<State, E>(
  document: Document,
  choice: Choice,
  start: fn() -> State fails E,
  evaluate: fn(edit State, Str) -> Reply fails E,
  reruns: Bool,
) -> Run fails E {
  claim if succeeds {
    result.report.findings.map(finding => finding.example) == document.examples()
  }

  claim if succeeds {
    every finding in result.report.findings {
      document.has(finding.example)
        and if choice.checks(finding.example) {
          has_earned(finding.example, finding.outcome)
        } else {
          finding.outcome is :skipped
        }
    }
  }

  claim if succeeds { is_all_that_broke(result.report.broken_setup) }
  claim if succeeds {
    every step: Step {
      if document.has(step) and choice.checks(step) { was_run(step) }
    }
  }

  claim if succeeds { were_sessions_whole(document) }
  claim before play(script) { may_run(document, script) }
  claim before play(script) { serves(document, choice, script) }

  var tally = Tally(document)
  ends = last_sections(document, choice)
  for done, section in ends {
    invariant were_sessions_whole(document)
    invariant every first_run(_) returned attempts { tally.has_broken_setup_of(attempts) }
    invariant every _, setup in tally.broken_setup { has_broken(setup) }
    invariant every step: Step {
      if document.has(step) and tally.outcomes.get(step.line) is some(outcome) {
        has_earned(step, outcome)
      }
    }

    invariant every end in ends[..done] {
      every step: Step {
        if may_see_step(document.sections, end, step) and step.role is not :skipped(_) {
          tally.outcomes.has(step.line)
        }
      }
    }

    script = script_for(document, section)
    if script.all(step => tally.outcomes.has(step.line)) { continue }

    // The script is a whole session, so any rerun of it keeps the rules of a run too.
    proof reruns_may_run(document, script)

    is_rerun = reruns and choice.calls_for_reruns(script, step => not tally.outcomes.has(step.line))
    tally.add(run_session(script, choice, start, evaluate, is_rerun))
  }

  // Between them, those sessions had every chosen step.
  prove every step: Step {
    if document.has(step) and choice.checks(step) { tally.outcomes.has(step.line) }
  }

  report = tally.report(document, choice)
  Run { report, tally }
}

fn run_session<State, E>(
  script: [Step],
  choice: Choice,
  start: fn() -> State fails E,
  evaluate: fn(edit State, Str) -> Reply fails E,
  reruns: Bool,
) -> JudgedSession fails E {
  proved require is_ascending(script)

  claim before play(played) { is_rerun_of(played, script) }
  claim if succeeds {
    steps_of(result.attempts) == script and result.outcomes.size == script.size
  }

  claim if succeeds {
    any first_run(_) returned attempts { identical(attempts, result.attempts) }
  }

  claim if succeeds {
    every first_run(_) returned attempts { identical(attempts, result.attempts) }
  }

  claim if succeeds {
    every at, step in script {
      at < result.outcomes.size and has_earned(step, result.outcomes[at])
    }
  }

  attempts = first_run(script, start, evaluate)
  evidence: List<Evidence> = if reruns {
    investigate(attempts, choice, start, evaluate)
  } else {
    []
  }

  outcomes = judge(attempts, evidence)
  JudgedSession { attempts, evidence, outcomes }
}

// Runs a whole session. This run decides which of its steps passed.
pub fn first_run<State, E>(
  script: [Step],
  start: fn() -> State fails E,
  evaluate: fn(edit State, Str) -> Reply fails E,
) -> List<Attempt> fails E {
  claim play.calls.size <= 1
  claim if succeeds { steps_of(result) == script }
  claim if succeeds {
    any play(played) returned replies {
      played == script and replies == result.map(attempt => attempt.reply)
    }
  }

  replies = play(script, start, evaluate)
  List.filled_by(script.size, at => Attempt { step: script[at], reply: replies[at] })
}
