// Lemmas about sessions.

part of rules

// A section in a chain sees just the part of that chain that ends with it.
proof fn sees_the_rest(sections: [Section], section: Int, own: Int, other: Int) {
  claim if may_see(sections, section, own) {
    may_see(sections, own, other) == (other <= own and may_see(sections, section, other))
  }
}

pub proof fn joined_in_order(sections: [Section], chain: [Size]) {
  require is_in_order(sections), every other in chain { other < sections.size }
  require every later in 0..chain.size, earlier in 0..later { chain[earlier] < chain[later] }

  claim is_ascending(chain.flat_map(other => sections[other].steps))
}

pub proof fn joined_has(sections: [Section], section: Size, chain: [Size], step: Step) {
  require every other in chain { other < sections.size }
  require every other: Size { chain.has(other) == may_see(sections, section, other) }

  claim chain.flat_map(other => sections[other].steps).has(step)
    == may_see_step(sections, section, step)
}

pub proof fn is_whole(document: Document, section: Size, script: [Step]) {
  require is_ascending(script)
  require every step: Step {
    script.has(step)
      == (step.role is not :skipped(_) and may_see_step(document.sections, section, step))
  }

  claim is_whole_session(document, script)

  prove every own in 0..document.sections.size, other in 0..document.sections.size {
    if may_see(document.sections, section, own) {
      may_see(document.sections, own, other)
        == (other <= own and may_see(document.sections, section, other))
    }
  } by {
    sees_the_rest(document.sections, section, own, other)
  }
}

// Whatever sees a section sees the one that it continues.
pub proof fn sees_further(document: Document, section: Size, earlier: Size) {
  require section < document.sections.size and document.sections[section].continues == earlier

  claim every end: Size {
    if may_see(document.sections, end, section) { may_see(document.sections, end, earlier) }
  } by {
    sees_the_rest(document.sections, end, section, earlier)
  }
}

pub proof fn reruns_may_run(document: Document, session: [Step]) {
  require is_whole_session(document, session)

  claim may_run(document, session)
  claim every script: List<Step> {
    if is_rerun_of(script, session) { may_run(document, script) }
  }
}

// In a whole session, a step follows just those that are before it.
pub proof fn whole_sessions_follow(document: Document, attempts: [Attempt], at: Int) {
  about is_whole_session(document, steps_of(attempts)), attempts[at]

  claim if is_whole_session(document, steps_of(attempts)) and 0 <= at < attempts.size {
    attempts[at].step.role is not :skipped(_)
      and document.has(attempts[at].step)
      and (every before in 0..at { follows(document, attempts[at].step, attempts[before].step) })
      and every earlier: Step {
        if follows(document, attempts[at].step, earlier) {
          any before in 0..at { attempts[before].step == earlier }
        }
      }
  }
}
