// Gathers the outcomes of several sessions into one report.

import ./choice { Choice }
import ./document { Document, Step, lines_are_unique }
import ./line { LineNumber }
import ./reply { Reply }
import ./report { BrokenSetup, Finding, Outcome, Report }
import ./rules { is_whole_session, lists_broken_setup }
import ./verdict { Attempt, JudgedSession, is_broken, steps_of }

// What the sessions so far have found, by the line of each step.
pub type Tally {
  pub readonly document: ProofOnly<Document>,
  pub readonly outcomes: Map<LineNumber, Outcome> = Map(),
  // What each failed step got when its session was repeated, if that differed.
  pub readonly second_replies: Map<LineNumber, Reply> = Map(),
  pub readonly broken_setup: Map<LineNumber, BrokenSetup> = Map(),
}
  claim every line, setup in @broken_setup { setup.step.line == line and @document.has(setup.step) }

pub fn Tally.new(document: Document) -> Tally { Tally { document: proof_only(document) } }

// A section that several others continue is in each of their sessions. An example counts in the
// first, but setup is reported if it breaks in any, since it may block an example there.
internal fn Tally.add(edit self, session: JudgedSession) {
  require session.outcomes.size == session.attempts.size
  proved require is_whole_session(@document, steps_of(session.attempts))

  claim identical(@document, old @document)

  // It gains something for each attempt, and loses nothing.
  claim every step in steps_of(session.attempts) { @outcomes.has(step.line) }
  claim every line, _ in old @outcomes { @outcomes.has(line) }
  claim @has_broken_setup_of(session.attempts)
  claim every others: List<Attempt> {
    if (old self).has_broken_setup_of(others) { @has_broken_setup_of(others) }
  }

  // It gains nothing else.
  claim every step: Step {
    if @document.has(step) and @outcomes.get(step.line) is some(outcome) {
      (old @outcomes).get(step.line) == outcome or any at, attempt in session.attempts {
        attempt.step == step and session.outcomes[at] == outcome
      }
    }
  }

  claim every line, setup in @broken_setup {
    (old @broken_setup).get(line) == setup or any attempt in session.attempts {
      is_broken(attempt) and attempt.step == setup.step and attempt.reply == setup.reply
    }
  }

  proof lines_are_unique(@document)
  prove every attempt in session.attempts { @document.has(attempt.step) }
  for at, attempt in session.attempts {
    invariant @has_added(old self, session.attempts[..at], session.outcomes)

    line = attempt.step.line
    if not @outcomes.has(line) {
      @outcomes[line] = session.outcomes[at]
      if session.evidence.get(at)?.second_reply is some(reply) { @second_replies[line] = reply }
    }

    if attempt.is_broken_setup() and not @broken_setup.has(line) {
      @broken_setup[line] = BrokenSetup { step: attempt.step, reply: attempt.reply }
    }
  }
}

pub fn Tally.has_failed(self, step: Step) -> Bool { @outcomes.get(step.line) is some(:failed(_)) }

internal fn Tally.report(self, document: Document, choice: Choice) -> Report {
  proved require identical(document, @document)
  proved require every step: Step {
    if document.has(step) and choice.checks(step) { @outcomes.has(step.line) }
  }

  claim result.findings.map(finding => finding.example) == document.examples()
  claim every finding in result.findings {
    document.has(finding.example)
      and if not choice.checks(finding.example) {
        finding.outcome is :skipped
      } else {
        @outcomes.get(finding.example.line) == finding.outcome
      }
  }

  claim every setup in result.broken_setup {
    any _, kept in @broken_setup { kept == setup }
  }

  claim every attempts: List<Attempt> {
    if is_whole_session(document, steps_of(attempts)) and @has_broken_setup_of(attempts) {
      lists_broken_setup(result.broken_setup, attempts)
    }
  }

  proof lines_are_unique(document)
  Report {
    findings: document.examples().map(example => finding_for(example, choice, @outcomes)),
    broken_setup: @broken_setup.values().sorted_by(setup => setup.step.line),
  }
}

fn finding_for(example: Step, choice: Choice, outcomes: Map<LineNumber, Outcome>) -> Finding {
  proved require not choice.checks(example) or outcomes.has(example.line)

  claim never panics

  if not choice.checks(example) { return Finding { example, outcome: :skipped } }
  outcome = outcomes.get(example.line) else panic("every chosen section is in some session")
  Finding { example, outcome }
}

pub spec fn Tally.has_broken_setup_of(self, attempts: [Attempt]) -> Bool {
  opaque

  every attempt in attempts {
    if is_broken(attempt) { @broken_setup.has(attempt.step.line) }
  }
}

// Whether it has all that it had before, something for each attempt, and nothing else.
spec fn Tally.has_added(self, before: Tally, attempts: [Attempt], outcomes: [Outcome]) -> Bool {
  attempts.size <= outcomes.size
    and (every line, outcome in before.outcomes { @outcomes.get(line) == outcome })
    and (every line, setup in before.broken_setup { @broken_setup.get(line) == setup })
    and (every attempt in attempts {
      @outcomes.has(attempt.step.line)
        and if is_broken(attempt) { @broken_setup.has(attempt.step.line) }
    })
    and (every line, outcome in @outcomes {
      before.outcomes.has(line)
        or any at, attempt in attempts { attempt.step.line == line and outcomes[at] == outcome }
    })
    and every line, setup in @broken_setup {
      before.broken_setup.has(line) or any attempt in attempts {
        is_broken(attempt)
          and attempt.step.line == line
          and attempt.step == setup.step
          and attempt.reply == setup.reply
      }
    }
}
