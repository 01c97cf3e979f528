// Compares a document with the one that's read from its updated text.

import ./document { Document, Step }
import ./line { LineNumber }
import ./reply { Expected }

// What examples are meant to expect, by their old lines.
pub type Replies = Map<LineNumber, Expected>

// Whether the two differ only in their lines, and in these replies.
pub fn is_revision(document: Document, revised: Document, meant: Replies) -> Bool {
  claim result == differs_only_in(document, revised, meant)

  if revised.sections.size != document.sections.size { return false }
  for at, section in document.sections {
    other = revised.sections[at]
    if other.title != section.title or other.continues != section.continues { return false }
    if not are_revised_steps(section.steps, other.steps, meant) { return false }
  }

  true
}

fn are_revised_steps(steps: [Step], revised: [Step], meant: Replies) -> Bool {
  claim result
    == (revised.size == steps.size
      and every at, step in steps { is_as_meant(step, revised[at], meant) })

  if revised.size != steps.size { return false }
  for at, step in steps {
    other = revised[at]
    if other.role != step.role or other.input != step.input { return false }
    if other.expected != (meant.get(step.line) else step.expected) { return false }
  }

  true
}

pub spec fn differs_only_in(document: Document, revised: Document, meant: Replies) -> Bool {
  revised.sections.size == document.sections.size and every at, section in document.sections {
    revised.sections[at].title == section.title
      and revised.sections[at].continues == section.continues
      and revised.sections[at].steps.size == section.steps.size
      and every index, step in section.steps {
        is_as_meant(step, revised.sections[at].steps[index], meant)
      }
  }
}

pub spec fn is_as_meant(step: Step, revised: Step, meant: Replies) -> Bool {
  revised.role == step.role
    and revised.input == step.input
    and revised.expected == (meant.get(step.line) else step.expected)
}
