// Judges the replies of one session.

import ./document { Step }
import ./line { LineNumber }
import ./reply { Reply }
import ./report { Cause, Failure, Outcome, Reliance }

// A step, and the reply that it got when its whole session was run.
pub data Attempt { step: Step, reply: Reply }

// How an attempt ended when its session was repeated with nothing left out.
pub type Repeat =
  // It passed again, or failed with the same reply.
  | steady
  // It failed again with another reply, and the manual has a wildcard, as it would for a timing.
  | varying
  // It changed in any other way.
  | unsteady

// What the reruns showed about one attempt.
pub data Evidence {
  repeat: Repeat,
  // It failed, and got this different reply when its session was repeated.
  second_reply: Reply? = none,
  // It passed, but not without these.
  needs: List<LineNumber> = [],
  // It failed, but passed in a rerun without this one.
  passes_without: LineNumber? = none,
  // It failed, and so did this one, without which it got another reply.
  differs_without: LineNumber? = none,
}

// A session's first run, and what was made of it. Each list has an item for each step, except that
// there's no evidence without reruns.
pub data JudgedSession {
  attempts: List<Attempt>,
  evidence: List<Evidence>,
  outcomes: List<Outcome>,
}

pub spec fn steps_of(attempts: [Attempt]) -> [Step] { attempts.map(attempt => attempt.step) }

pub fn Attempt.has_passed(self) -> Bool { @step.expected.accepts(@reply) }

pub fn Attempt.is_broken_setup(self) -> Bool { @step.role is :setup and not @has_passed() }

fn Attempt.is_unexpected_error(self) -> Bool {
  @reply is :error(_) and @step.expected.reply is :output(_)
}

// Returns an outcome for each attempt of a session. Without reruns, there is no evidence.
pub fn judge(attempts: [Attempt], evidence: [Evidence]) -> List<Outcome> {
  require evidence.is_empty() or evidence.size == attempts.size

  claim result.size == attempts.size
  claim every at, attempt in attempts {
    (result[at] is :passed(_)) == attempt.step.expected.accepts(attempt.reply)
      and result[at] is not :skipped
  }

  claim every at, outcome in result {
    if outcome is :failed(failure) { failure.reply == attempts[at].reply }
  }

  // A failure is blocked exactly when some setup before it broke, and it names that setup.
  claim every at, outcome in result {
    if outcome is :failed(failure) {
      if failure.cause is :blocked_by_setup(line) {
        any earlier in 0..at {
          is_broken(attempts[earlier]) and attempts[earlier].step.line == line
        }
      } else {
        every earlier in 0..at { not is_broken(attempts[earlier]) }
      }
    }
  }

  // Another example is blamed only on the evidence of a rerun.
  claim every at, outcome in result {
    if outcome is :failed(failure) and failure.cause is :broken_by(line) {
      at < evidence.size and evidence[at].passes_without == line
    }
  }

  // Nobody is told to rewrite an example that comes after an input that should have worked.
  claim every at, outcome in result {
    if outcome is :failed(failure) and failure.cause is :outdated {
      every earlier in 0..at {
        attempts[earlier].reply is :output(_) or attempts[earlier].step.expected.reply is :error(_)
      }
    }
  }

  first_broken = attempts.find_where(attempt => attempt.is_broken_setup())
  first_error = attempts.find_where(attempt => attempt.is_unexpected_error())
  first_failure = attempts.find_where(attempt => not attempt.has_passed())
  List.filled_by(attempts.size, at => {
    if attempts[at].has_passed() { return Outcome.passed(reliance(evidence.get(at))) }
    is_first = first_failure == at
    cause: Cause = if first_broken is some(setup) and setup < at {
      :blocked_by_setup(attempts[setup].step.line)
    } else if first_error is some(earlier) and earlier < at {
      diagnose(evidence.get(at), attempts[earlier].step.line, is_first)
    } else {
      diagnose(evidence.get(at), none, is_first)
    }

    :failed(Failure { reply: attempts[at].reply, cause })
  })
}

fn reliance(evidence: read Evidence?) -> Reliance {
  found = evidence else return :undiagnosed
  if found.repeat is :steady { :needs(found.needs) } else { :unsteady }
}

fn diagnose(evidence: read Evidence?, earlier_error: LineNumber?, is_first_failure: Bool) -> Cause {
  found = evidence else return :undiagnosed
  if found.repeat is :unsteady { return :unsteady }
  if found.passes_without is some(line) { return :broken_by(line) }

  // A reply that varies differs in every rerun, which hides the effect of an earlier failure.
  if found.repeat is :varying {
    return if is_first_failure { :outdated } else { :unsteady }
  }

  if found.differs_without is some(line) { return :affected_by(line) }
  if earlier_error is some(line) { :after_error(line) } else { :outdated }
}

pub spec fn is_broken(attempt: Attempt) -> Bool {
  attempt.step.role is :setup and not attempt.step.expected.accepts(attempt.reply)
}
