// Defines the words that the claims use for NOTES.md's rules. None of this runs.
//
// Some of them ask about the calls of `play`, which is every run of the tool, or of `first_run`,
// which is the run of each session that decides what passed.

part proofs/rules

import ./changes { Change }
import ./choice { Choice }
import ./document { Document, Section, Step, is_ascending, is_in_order }
import ./reply { Expected }
import ./report { BrokenSetup, Finding, Outcome }
import ./runner { first_run }
import ./session { play }
import ./verdict { Attempt, is_broken, steps_of }

// Whether a section is `other`, or declares that it continues it, directly or through others.
pub spec fn may_see(sections: [Section], section: Int, other: Int) -> Bool {
  decreases section

  claim if result { 0 <= other <= section }

  if section < 0 or section >= sections.size { return false }
  section == other
    or (sections[section].continues is some(earlier)
      and earlier < section
      and may_see(sections, earlier, other))
}

// Whether the step is in one of the sections that this one may see.
pub spec fn may_see_step(sections: [Section], section: Int, step: Step) -> Bool {
  opaque

  any other, seen in sections { may_see(sections, section, other) and seen.steps.has(step) }
}

// Whether a step is meant to see the effect of another: one above it that isn't skipped, in a
// section that its own may see.
pub spec fn follows(document: Document, step: Step, earlier: Step) -> Bool {
  earlier.line < step.line
    and earlier.role is not :skipped(_)
    and any own, section in document.sections {
      section.steps.has(step) and may_see_step(document.sections, own, earlier)
    }
}

// Whether each step of the script comes after exactly the steps that it follows, in order.
pub spec fn is_whole_session(document: Document, script: [Step]) -> Bool {
  opaque

  is_ascending(script) and every step in script {
    step.role is not :skipped(_) and document.has(step) and every earlier: Step {
      (script.has(earlier) and earlier.line < step.line) == follows(document, step, earlier)
    }
  }
}

// The same, except that examples may be left out. Setup may not.
pub spec fn may_run(document: Document, script: [Step]) -> Bool {
  opaque

  is_ascending(script) and every step in script {
    step.role is not :skipped(_) and document.has(step) and every earlier: Step {
      if follows(document, step, earlier) {
        earlier.role is :example or script.has(earlier)
      } else {
        not (script.has(earlier) and earlier.line < step.line)
      }
    }
  }
}

// Whether the script is part of the session, in order, and has all of its setup up to where it
// ends.
pub spec fn is_rerun_of(script: [Step], session: [Step]) -> Bool {
  opaque

  is_ascending(script) and every step in script {
    session.has(step) and every earlier in session {
      if earlier.role is :setup and earlier.line < step.line { script.has(earlier) }
    }
  }
}

// Whether the step is in a section with one of these titles. With no list, every step is chosen.
pub spec fn is_chosen(document: Document, titles: List<Text>?, step: Step) -> Bool {
  opaque

  listed = titles else return true
  any section in document.sections { listed.has(section.title) and section.steps.has(step) }
}

// Whether some section with this title holds an example, skipped or not.
pub spec fn has_examples(document: Document, title: Text) -> Bool {
  opaque

  any section in document.sections {
    section.title == title and any step in section.steps { step.role is not :setup }
  }
}

// Whether there's no list, or it has titles and each of them has examples.
pub spec fn is_free_of_slips(document: Document, titles: List<Text>?) -> Bool {
  opaque

  listed = titles else return true
  listed.size > 0 and every title in listed { has_examples(document, title) }
}

// Whether each step is in a listed section that has something to run, or in one that it continues.
pub spec fn is_called_for(document: Document, titles: List<Text>?, script: [Step]) -> Bool {
  opaque

  listed = titles else return true
  every step in script {
    any at, section in document.sections {
      listed.has(section.title)
        and (any own in section.steps { own.role is not :skipped(_) })
        and may_see_step(document.sections, at, step)
    }
  }
}

// The same, for the choice that the titles make.
pub spec fn serves(document: Document, choice: Choice, script: [Step]) -> Bool {
  opaque

  choice is :everything or every step in script {
    any at, section in document.sections {
      (any own in section.steps { choice.checks(own) })
        and may_see_step(document.sections, at, step)
    }
  }
}

// Whether each first run had all that its steps are meant to see, and nothing else.
pub spec fn were_sessions_whole(document: Document) -> Bool {
  every first_run(_) returned attempts { is_whole_session(document, steps_of(attempts)) }
}

// Whether the step was in a session's first run.
pub spec fn was_run(step: Step) -> Bool {
  any first_run(_) returned attempts {
    any attempt in attempts { attempt.step == step }
  }
}

// Whether the step was in a session's first run, and deserved this outcome there.
pub spec fn has_earned(step: Step, outcome: Outcome) -> Bool {
  any first_run(_) returned attempts {
    any at, attempt in attempts {
      attempt.step == step
        and is_fair(attempts, at, outcome)
        and if outcome is :failed(failure) and failure.cause is :broken_by(line) {
          may_blame(attempts, at, line)
        }
    }
  }
}

// Whether an example is skipped just if the document says so or it isn't chosen, and otherwise has
// the outcome that it earned.
pub spec fn has_right_outcome(document: Document, titles: List<Text>?, finding: Finding) -> Bool {
  if finding.example.role is :skipped(_) or not is_chosen(document, titles, finding.example) {
    finding.outcome is :skipped
  } else {
    has_earned(finding.example, finding.outcome)
  }
}

// Whether this is what the attempt at this position of a session deserves.
pub spec fn is_fair(attempts: [Attempt], at: Int, outcome: Outcome) -> Bool {
  opaque

  0 <= at < attempts.size
    and if attempts[at].step.expected.accepts(attempts[at].reply) {
      outcome is :passed(_)
    } else {
      outcome is :failed(failure)
        and failure.reply == attempts[at].reply
        and (if failure.cause is :blocked_by_setup(line) {
          any earlier in 0..at {
            is_broken(attempts[earlier]) and attempts[earlier].step.line == line
          }
        } else {
          every earlier in 0..at { not is_broken(attempts[earlier]) }
        })
    }
}

// Whether the line is an earlier example's, and the attempt at this position passed without it.
pub spec fn may_blame(attempts: [Attempt], at: Int, line: Int) -> Bool {
  0 <= at < attempts.size
    and (any earlier in 0..at {
      attempts[earlier].step.role is not :setup and attempts[earlier].step.line == line
    })
    and passed_without(steps_of(attempts), attempts[at].step, line)
}

// Whether the example passed in some run that had every step of the session above this line, and
// not the one on it.
spec fn passed_without(session: [Step], example: Step, line: Int) -> Bool {
  any play(script) returned replies {
    (every step in script { step.line != line })
      and (every step in session {
        if step.line < line { script.has(step) }
      })
      and any at in 0..min(script.size, replies.size) {
        script[at] == example and example.expected.accepts(replies[at])
      }
  }
}

// Whether the list has the setup that broke in any session's first run, and no other.
pub spec fn is_all_that_broke(listed: [BrokenSetup]) -> Bool {
  (every setup in listed { has_broken(setup) })
    and every first_run(_) returned attempts { lists_broken_setup(listed, attempts) }
}

pub spec fn lists_broken_setup(listed: [BrokenSetup], attempts: [Attempt]) -> Bool {
  opaque

  every attempt in attempts {
    if is_broken(attempt) {
      any setup in listed { setup.step == attempt.step }
    }
  }
}

// Whether this setup got this reply in a session's first run, and shouldn't have.
pub spec fn has_broken(setup: BrokenSetup) -> Bool {
  any first_run(_) returned attempts {
    any attempt in attempts {
      is_broken(attempt) and attempt.step == setup.step and attempt.reply == setup.reply
    }
  }
}

// Whether an update says that it updated the example at this line of the old text.
pub spec fn is_updated(changes: [Change], line: Int) -> Bool {
  any change in changes { change.old_line == line and change.decision is :updated }
}

// Whether the changes are for the failed examples, and none updates what has to be left.
pub spec fn are_allowed(changes: [Change], findings: [Finding], only: List<Int>?) -> Bool {
  (every finding in findings {
    if finding.outcome is :failed(_) {
      any change in changes { change.old_line == finding.example.line }
    }
  })
    and every change in changes {
      any finding in findings {
        finding.example.line == change.old_line
          and finding.outcome is :failed(_)
          and if change.decision is :updated { may_update(finding, only) }
      }
    }
}

// Whether it failed, isn't blocked, and is named if it's broken or there's a list.
pub spec fn may_update(finding: Finding, only: List<Int>?) -> Bool {
  finding.outcome is :failed(failure)
    and failure.cause is not :blocked_by_setup(_)
    and if only is some(lines) {
      lines.has(finding.example.line)
    } else {
      failure.cause is not :broken_by(_)
    }
}

// Whether the two have the same sections, setup, skips and inputs, each updated example now accepts
// the reply that it failed with and has text at the ends that had it, and every other step expects
// what it did.
pub spec fn is_faithful(
  document: Document,
  revised: Document,
  changes: [Change],
  findings: [Finding],
) -> Bool {
  opaque

  revised.sections.size == document.sections.size and every at, section in document.sections {
    revised.sections[at].title == section.title
      and revised.sections[at].continues == section.continues
      and revised.sections[at].steps.size == section.steps.size
      and every index, step in section.steps {
        is_faithful_step(step, revised.sections[at].steps[index], changes, findings)
      }
  }
}

pub spec fn is_faithful_step(
  step: Step,
  revised: Step,
  changes: [Change],
  findings: [Finding],
) -> Bool {
  revised.role == step.role
    and revised.input == step.input
    and if is_updated(changes, step.line) {
      any finding in findings {
        finding.example.line == step.line
          and finding.outcome is :failed(failure)
          and revised.expected.accepts(failure.reply)
          and keeps_its_ends(finding.example.expected, revised.expected)
      }
    } else {
      revised.expected == step.expected
    }
}

// Whether the new reply only begins or ends with a wildcard where the old one did.
pub spec fn keeps_its_ends(before: Expected, after: Expected) -> Bool {
  (if after.begins_with_wildcard() { before.begins_with_wildcard() })
    and if after.ends_with_wildcard() { before.ends_with_wildcard() }
}
