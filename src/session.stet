// Decides what goes into a session, and runs one. Nothing else calls the user's evaluator.

import ./choice { Choice }
import ./document { Document, Step, is_ascending }
import ./reply { Reply }
import ./rules {
  is_whole, is_whole_session, joined_has, joined_in_order, may_see, may_see_step, sees_further,
}

// The sections whose state a section may see, in the document's order and ending with itself.
fn lineage(document: Document, section: Size) -> List<Size> {
  require section < document.sections.size

  claim every other: Size {
    result.has(other) == may_see(document.sections, section, other)
  }

  claim every at in 1..result.size { document.sections[result[at]].continues == result[at - 1] }

  claim every later in 0..result.size, earlier in 0..later { result[earlier] < result[later] }

  var chain: List<Size> = [section], oldest = section
  while document.sections[oldest].continues is some(earlier) {
    decreases oldest
    invariant chain.size > 0 and chain[chain.size - 1] == oldest
    invariant every at in 1..chain.size { document.sections[chain[at - 1]].continues == chain[at] }
    invariant every other: Size {
      may_see(document.sections, section, other)
        == (chain.has(other) or may_see(document.sections, oldest, other))
    }

    chain.push(earlier)
    oldest = earlier
  }

  chain.reversed()
}

// The steps of a session that ends with this section.
pub fn script_for(document: Document, section: Size) -> List<Step> {
  require section < document.sections.size

  // Each step comes once, and in the document's order.
  claim is_ascending(result)

  claim every step: Step {
    result.has(step)
      == (step.role is not :skipped(_) and may_see_step(document.sections, section, step))
  }

  claim is_whole_session(document, result)
  claim every step in result { document.has(step) }

  chain = lineage(document, section)
  steps = chain.flat_map(other => document.sections[other].steps)
  proof joined_in_order(document.sections, chain)
  prove every step: Step {
    steps.has(step) == may_see_step(document.sections, section, step)
  } by {
    joined_has(document.sections, section, chain, step)
  }

  script = steps.filter(step => step.role is not :skipped(_))
  proof is_whole(document, section, script)
  script
}

// The sections where sessions end: those that the choice calls for and that no other such section
// continues, directly or not. Their sessions cover the whole choice between them, and a long chain
// of sections is run once and not once for each link.
pub fn last_sections(document: Document, choice: Choice) -> List<Size> {
  claim every section in result { section < document.sections.size }
  claim every section in result {
    choice is :everything or any step in document.sections[section].steps { choice.checks(step) }
  }

  claim every step: Step {
    if document.has(step) and choice.checks(step) {
      any section in result { may_see_step(document.sections, section, step) }
    }
  }

  var last = List<Size>(), continued = Set<Size>()
  for at, section in reverse document.sections {
    invariant every other in continued { is_seen_from(document, last, other) }
    invariant every other in at..document.sections.size {
      if any step in document.sections[other].steps { choice.checks(step) } {
        is_seen_from(document, last, other)
      }
    }

    if not continued.has(at) {
      if not choice.calls_for_session(section) { continue }
      last.push(at)
    }

    if section.continues is some(earlier) {
      proof sees_further(document, at, earlier)
      continued.add(earlier)
    }
  }

  last.reversed()
}

spec fn is_seen_from(document: Document, ends: [Size], section: Int) -> Bool {
  any end in ends { may_see(document.sections, end, section) }
}

// Runs the steps in a new session, and returns the reply to each.
pub fn play<State, E>(
  script: [Step],
  start: fn() -> State fails E,
  evaluate: fn(edit State, Str) -> Reply fails E,
) -> List<Reply> fails E {
  claim if succeeds { result.size == script.size }

  var state = start()
  script.map(step => evaluate(edit state, step.input).tidied())
}
