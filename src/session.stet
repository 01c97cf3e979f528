// Decides what goes into a session, and runs one. Nothing else calls the user's evaluator.

import ./document { Document, Section, Step, is_ascending, is_in_order }
import ./reply { Reply }

// Whether a section is `other`, or declares that it continues it, directly or through others.
spec fn may_see(sections: [Section], section: Int, other: Int) -> Bool {
  decreases section

  if section < 0 or section >= sections.size { return false }
  section == other
    or (sections[section].continues is some(earlier)
      and earlier < section
      and may_see(sections, earlier, other))
}

// The sections whose state a section may see, in the document's order and ending with itself.
fn lineage(document: Document, section: Size) -> List<Size> {
  require section < document.sections.size

  claim every other: Size {
    result.has(other) == may_see(document.sections, section, other)
  }

  claim every at in 1..result.size { document.sections[result[at]].continues == result[at - 1] }

  claim every later in 0..result.size, earlier in 0..later { result[earlier] < result[later] }

  var chain: List<Size> = [section], oldest = section
  while document.sections[oldest].continues is some(earlier) {
    decreases oldest
    invariant chain.size > 0 and chain[chain.size - 1] == oldest
    invariant every at in 1..chain.size { document.sections[chain[at - 1]].continues == chain[at] }
    invariant every later in 0..chain.size, before in 0..later { chain[before] > chain[later] }
    invariant every other: Size {
      may_see(document.sections, section, other)
        == (chain.has(other) or may_see(document.sections, oldest, other))
    }

    chain.push(earlier)
    oldest = earlier
  }

  chain.reversed()
}

// The steps of a session that ends with this section.
pub fn script_for(document: Document, section: Size) -> List<Step> {
  require section < document.sections.size

  // Each step comes once, and in the document's order.
  claim is_ascending(result)

  claim every step in result { step.role is not :skipped(_) }
  claim every step in result {
    any other in 0..document.sections.size {
      may_see(document.sections, section, other) and document.sections[other].steps.has(step)
    }
  }

  claim every other, seen in document.sections {
    if may_see(document.sections, section, other) {
      every step in seen.steps { step.role is :skipped(_) or result.has(step) }
    }
  }

  chain = lineage(document, section)
  steps = chain.flat_map(other => document.sections[other].steps)
  prove every other in chain {
    every step in document.sections[other].steps { steps.has(step) }
  }

  proof joined_in_order(document.sections, chain)
  steps.filter(step => step.role is not :skipped(_))
}

proof fn joined_in_order(sections: [Section], chain: [Size]) {
  require is_in_order(sections), every other in chain { other < sections.size }
  require every later in 0..chain.size, earlier in 0..later { chain[earlier] < chain[later] }

  claim is_ascending(chain.flat_map(other => sections[other].steps))
}

// The sections that no other continues. Their sessions cover the whole document between them, and
// a long chain of sections is run once and not once for each link.
pub fn last_sections(document: Document) -> List<Size> {
  continued = Set.of(document.sections.filter_map(section => section.continues))
  var last = List<Size>()
  for section in 0..document.sections.size {
    if not continued.has(section) { last.push(section) }
  }

  last
}

// Runs the steps in a new session, and returns the reply to each.
pub fn play<State, E>(
  script: [Step],
  start: fn() -> State fails E,
  evaluate: fn(edit State, Str) -> Reply fails E,
) -> List<Reply> fails E {
  claim if succeeds { result.size == script.size }

  var state = start()
  script.map(step => evaluate(edit state, step.input).tidied())
}
