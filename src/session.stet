// Decides what goes into a session, and runs one. Nothing else calls the user's evaluator.

import ./document { Document, Section, Step }
import ./reply { Reply }

// Whether a section is `other`, or declares that it continues it, directly or through others.
spec fn may_see(sections: [Section], section: Int, other: Int) -> Bool {
  decreases section

  if section < 0 or section >= sections.size { return false }
  section == other
    or (sections[section].continues is some(earlier)
      and earlier < section
      and may_see(sections, earlier, other))
}

// The sections whose state a section may see, in the document's order and ending with itself.
fn lineage(document: Document, section: Size) -> List<Size> {
  require section < document.sections.size

  claim every other: Size {
    result.has(other) == may_see(document.sections, section, other)
  }

  claim every at in 1..result.size { document.sections[result[at]].continues == result[at - 1] }

  var chain: List<Size> = [section], oldest = section
  while document.sections[oldest].continues is some(earlier) {
    decreases oldest
    invariant chain.size > 0 and chain[chain.size - 1] == oldest
    invariant every at in 1..chain.size { document.sections[chain[at - 1]].continues == chain[at] }
    invariant every other: Size {
      may_see(document.sections, section, other)
        == (chain.has(other) or may_see(document.sections, oldest, other))
    }

    chain.push(earlier)
    oldest = earlier
  }

  chain.reversed()
}

// The steps of a session that ends with this section.
pub fn script_for(document: Document, section: Size) -> List<Step> {
  require section < document.sections.size

  claim every step in result { step.role is not :skipped(_) }
  claim every step in result {
    any other in 0..document.sections.size {
      may_see(document.sections, section, other) and document.sections[other].steps.has(step)
    }
  }

  claim every other, seen in document.sections {
    if may_see(document.sections, section, other) {
      every step in seen.steps { step.role is :skipped(_) or result.has(step) }
    }
  }

  chain = lineage(document, section)
  steps = chain.flat_map(other => document.sections[other].steps)
  prove every other in chain {
    every step in document.sections[other].steps { steps.has(step) }
  }

  steps.filter(step => step.role is not :skipped(_))
}

// The sections that no other continues. Their sessions cover the whole document between them, and
// a long chain of sections is run once and not once for each link.
pub fn last_sections(document: Document) -> List<Size> {
  continued = Set.of(document.sections.filter_map(section => section.continues))
  var last = List<Size>()
  for section in 0..document.sections.size {
    if not continued.has(section) { last.push(section) }
  }

  last
}

// Runs the steps in a new session, and returns the reply to each.
pub fn play<State, E>(
  script: [Step],
  start: fn() -> State fails E,
  evaluate: fn(edit State, Str) -> Reply fails E,
) -> List<Reply> fails E {
  claim if succeeds { result.size == script.size }

  var state = start()
  script.map(step => evaluate(edit state, step.input).tidied())
}
