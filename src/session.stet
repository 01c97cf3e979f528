// Decides what goes into a session, and runs one. Nothing else calls the user's evaluator.

import ./document { Document, Section, Step, is_ascending, is_in_order }
import ./reply { Reply }

// Whether a section is `other`, or declares that it continues it, directly or through others.
spec fn may_see(sections: [Section], section: Int, other: Int) -> Bool {
  decreases section

  claim if result { 0 <= other <= section }

  if section < 0 or section >= sections.size { return false }
  section == other
    or (sections[section].continues is some(earlier)
      and earlier < section
      and may_see(sections, earlier, other))
}

// Whether the step is in one of the sections that this one may see.
pub spec fn may_see_step(sections: [Section], section: Int, step: Step) -> Bool {
  opaque

  any other, seen in sections { may_see(sections, section, other) and seen.steps.has(step) }
}

// Whether a step is meant to see the effect of another: one above it that isn't skipped, in a
// section that its own may see.
pub spec fn follows(document: Document, step: Step, earlier: Step) -> Bool {
  earlier.line < step.line
    and earlier.role is not :skipped(_)
    and any own, section in document.sections {
      section.steps.has(step) and may_see_step(document.sections, own, earlier)
    }
}

// Whether each step of the script comes after exactly the steps that it follows, in order.
pub spec fn is_whole_session(document: Document, script: [Step]) -> Bool {
  opaque

  is_ascending(script) and every step in script {
    step.role is not :skipped(_) and document.has(step) and every earlier: Step {
      (script.has(earlier) and earlier.line < step.line) == follows(document, step, earlier)
    }
  }
}

// The same, except that examples may be left out. Setup may not.
pub spec fn may_run(document: Document, script: [Step]) -> Bool {
  opaque

  is_ascending(script) and every step in script {
    step.role is not :skipped(_) and document.has(step) and every earlier: Step {
      if follows(document, step, earlier) {
        earlier.role is :example or script.has(earlier)
      } else {
        not (script.has(earlier) and earlier.line < step.line)
      }
    }
  }
}

// Whether the script is part of the session, in order, and has all of its setup up to where it
// ends.
pub spec fn is_rerun_of(script: [Step], session: [Step]) -> Bool {
  opaque

  is_ascending(script) and every step in script {
    session.has(step) and every earlier in session {
      if earlier.role is :setup and earlier.line < step.line { script.has(earlier) }
    }
  }
}

pub proof fn reruns_may_run(document: Document, session: [Step]) {
  require is_whole_session(document, session)

  claim may_run(document, session)
  claim every script: List<Step> {
    if is_rerun_of(script, session) { may_run(document, script) }
  }
}

// Whether the example passed in some run that had every step of the session above this line, and
// not the one on it.
pub spec fn passed_without(session: [Step], example: Step, line: Int) -> Bool {
  any play(script) returned replies {
    (every step in script { step.line != line })
      and (every step in session {
        if step.line < line { script.has(step) }
      })
      and any at in 0..min(script.size, replies.size) {
        script[at] == example and example.expected.accepts(replies[at])
      }
  }
}

// The sections whose state a section may see, in the document's order and ending with itself.
fn lineage(document: Document, section: Size) -> List<Size> {
  require section < document.sections.size

  claim every other: Size {
    result.has(other) == may_see(document.sections, section, other)
  }

  claim every at in 1..result.size { document.sections[result[at]].continues == result[at - 1] }

  claim every later in 0..result.size, earlier in 0..later { result[earlier] < result[later] }

  var chain: List<Size> = [section], oldest = section
  while document.sections[oldest].continues is some(earlier) {
    decreases oldest
    invariant chain.size > 0 and chain[chain.size - 1] == oldest
    invariant every at in 1..chain.size { document.sections[chain[at - 1]].continues == chain[at] }
    invariant every later in 0..chain.size, before in 0..later { chain[before] > chain[later] }
    invariant every other: Size {
      may_see(document.sections, section, other)
        == (chain.has(other) or may_see(document.sections, oldest, other))
    }

    chain.push(earlier)
    oldest = earlier
  }

  chain.reversed()
}

// The steps of a session that ends with this section.
pub fn script_for(document: Document, section: Size) -> List<Step> {
  require section < document.sections.size

  // Each step comes once, and in the document's order.
  claim is_ascending(result)

  claim every step: Step {
    result.has(step)
      == (step.role is not :skipped(_) and may_see_step(document.sections, section, step))
  }

  claim is_whole_session(document, result)
  claim every step in result { document.has(step) }

  chain = lineage(document, section)
  steps = chain.flat_map(other => document.sections[other].steps)
  proof joined_in_order(document.sections, chain)
  prove every step: Step {
    steps.has(step) == may_see_step(document.sections, section, step)
  } by {
    joined_has(document.sections, section, chain, step)
  }

  script = steps.filter(step => step.role is not :skipped(_))
  proof is_whole(document, section, script)
  script
}

proof fn joined_has(sections: [Section], section: Size, chain: [Size], step: Step) {
  require every other in chain { other < sections.size }
  require every other: Size { chain.has(other) == may_see(sections, section, other) }

  claim chain.flat_map(other => sections[other].steps).has(step)
    == may_see_step(sections, section, step)

  prove chain.flat_map(other => sections[other].steps).has(step)
    == any other in chain { sections[other].steps.has(step) }
}

proof fn is_whole(document: Document, section: Size, script: [Step]) {
  require is_ascending(script)
  require every step: Step {
    script.has(step)
      == (step.role is not :skipped(_) and may_see_step(document.sections, section, step))
  }

  claim is_whole_session(document, script)

  prove every own in 0..document.sections.size, other in 0..document.sections.size {
    if may_see(document.sections, section, own) {
      may_see(document.sections, own, other)
        == (other <= own and may_see(document.sections, section, other))
    }
  } by {
    sees_the_rest(document.sections, section, own, other)
  }
}

// A section in a chain sees just the part of that chain that ends with it.
proof fn sees_the_rest(sections: [Section], section: Int, own: Int, other: Int) {
  claim if may_see(sections, section, own) {
    may_see(sections, own, other) == (other <= own and may_see(sections, section, other))
  }
}

proof fn joined_in_order(sections: [Section], chain: [Size]) {
  require is_in_order(sections), every other in chain { other < sections.size }
  require every later in 0..chain.size, earlier in 0..later { chain[earlier] < chain[later] }

  claim is_ascending(chain.flat_map(other => sections[other].steps))
}

// The sections that no other continues. Their sessions cover the whole document between them, and
// a long chain of sections is run once and not once for each link.
pub fn last_sections(document: Document) -> List<Size> {
  claim every section in result { section < document.sections.size }
  claim every step: Step {
    if document.has(step) {
      any section in result { may_see_step(document.sections, section, step) }
    }
  }

  continued = Set.of(document.sections.filter_map(section => section.continues))
  var last = List<Size>()
  for section in 0..document.sections.size {
    invariant every earlier in 0..section { continued.has(earlier) or last.has(earlier) }

    if not continued.has(section) { last.push(section) }
  }

  prove every section in 0..document.sections.size {
    last.has(section) or any later in document.sections { later.continues == section }
  }

  prove every section in 0..document.sections.size {
    any end in last { may_see(document.sections, end, section) }
  } by {
    some_last_sees(document, last, section)
  }

  last
}

// Following the sections that continue this one has to end at one that none continues.
proof fn some_last_sees(document: Document, last: [Size], section: Int) {
  require 0 <= section < document.sections.size
  require every other in 0..document.sections.size {
    last.has(other) or any later in document.sections { later.continues == other }
  }

  decreases document.sections.size - section

  claim any end in last { may_see(document.sections, end, section) }

  if document.sections.find_where(later => later.continues == section) is some(next) {
    some_last_sees(document, last, next)
    prove every end in last {
      if may_see(document.sections, end, next) { may_see(document.sections, end, section) }
    } by {
      sees_the_rest(document.sections, end, next, section)
    }
  }
}

// Runs the steps in a new session, and returns the reply to each.
pub fn play<State, E>(
  script: [Step],
  start: fn() -> State fails E,
  evaluate: fn(edit State, Str) -> Reply fails E,
) -> List<Reply> fails E {
  claim if succeeds { result.size == script.size }

  var state = start()
  script.map(step => evaluate(edit state, step.input).tidied())
}
