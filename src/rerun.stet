// Reruns a session with examples left out, to see what each does to the ones after it.

import ./choice { Choice }
import ./document { is_ascending }
import ./reply { Reply }
import ./rules { is_rerun_of, may_blame }
import ./session { play }
import ./verdict { Attempt, Evidence, Repeat, steps_of }

// Whether a rerun bears out each blame that has been added to the evidence.
spec fn is_new_blame_tested(before: [Evidence], after: [Evidence], attempts: [Attempt]) -> Bool {
  after.size == before.size and every at, found in after {
    if found.passes_without is some(line) {
      before[at].passes_without == line or may_blame(attempts, at, line)
    }
  }
}

// Returns what the reruns showed about each attempt. None is made for the sake of an example
// outside the choice, so the evidence on those is incomplete.
internal fn investigate<State, E>(
  attempts: [Attempt],
  choice: Choice,
  start: fn() -> State fails E,
  evaluate: fn(edit State, Str) -> Reply fails E,
) -> List<Evidence> fails E {
  proved require is_ascending(steps_of(attempts))

  claim before play(script) { is_rerun_of(script, steps_of(attempts)) }

  claim if succeeds {
    result.size == attempts.size and every at, found in result {
      if found.passes_without is some(line) { may_blame(attempts, at, line) }
    }
  }

  // What changes when nothing is left out can't be put down to an earlier example.
  again = play(attempts.map(attempt => attempt.step), start, evaluate)
  var evidence = List.filled_by(attempts.size, at => {
    repeat = compare_repeat(attempts[at], again[at])
    has_changed = repeat is not :steady and not attempts[at].has_passed()
    Evidence { repeat, second_reply: if has_changed { again[at] } else { none } }
  })

  omit_each(edit evidence, attempts, choice, start, evaluate)
  omit_several(edit evidence, attempts, choice, start, evaluate)
  evidence
}

// Leaves out one example at a time.
fn omit_each<State, E>(
  edit evidence: [Evidence],
  attempts: [Attempt],
  choice: Choice,
  start: fn() -> State fails E,
  evaluate: fn(edit State, Str) -> Reply fails E,
) fails E {
  proved require is_ascending(steps_of(attempts))

  claim before play(script) { is_rerun_of(script, steps_of(attempts)) }

  claim if succeeds { is_new_blame_tested(old evidence, evidence, attempts) }

  last = attempts.find_last_where(attempt => choice.has_example(attempt.step)) else return
  for omitted in 0..last {
    invariant is_new_blame_tested(old evidence, evidence, attempts)

    if attempts[omitted].step.role is :setup { continue }
    for (at, reply) in rerun(attempts[..last + 1], other => other == omitted, start, evaluate) {
      if at > omitted {
        note_omission(edit evidence[at], attempts[at], attempts[omitted], reply)
      }
    }
  }
}

// If two examples each overwrite what a third one reads, leaving out either doesn't help. So this
// leaves out every passing example from some point on, and moves that point back until the failing
// one passes. All of the failures share these reruns, which keeps the cost quadratic.
fn omit_several<State, E>(
  edit evidence: [Evidence],
  attempts: [Attempt],
  choice: Choice,
  start: fn() -> State fails E,
  evaluate: fn(edit State, Str) -> Reply fails E,
) fails E {
  proved require is_ascending(steps_of(attempts))

  claim before play(script) { is_rerun_of(script, steps_of(attempts)) }

  claim if succeeds { is_new_blame_tested(old evidence, evidence, attempts) }

  passed = attempts.map(attempt => attempt.has_passed())
  var unexplained = List<Size>()
  for at, attempt in attempts {
    is_open = evidence[at].repeat is not :unsteady and evidence[at].passes_without is none
    if choice.has_example(attempt.step) and not passed[at] and is_open { unexplained.push(at) }
  }

  for first in reverse 0..attempts.size {
    // Each blame so far comes from a rerun in which the failed example passed.
    invariant is_new_blame_tested(old evidence, evidence, attempts)

    last = unexplained.last() else return
    if first >= last or attempts[first].step.role is :setup or not passed[first] { continue }

    replies = rerun(attempts[..last + 1], at => at >= first and passed[at], start, evaluate)
    for (at, reply) in replies {
      if at > first
          and evidence[at].passes_without is none
          and attempts[at].step.expected.accepts(reply) {
        evidence[at].passes_without = attempts[first].step.line
      }
    }

    unexplained.retain(at => evidence[at].passes_without is none)
  }
}

fn compare_repeat(attempt: Attempt, reply: Reply) -> Repeat {
  if repeats(attempt, reply) { return :steady }
  expected = attempt.step.expected
  fails_twice = not attempt.has_passed() and not expected.accepts(reply)
  if fails_twice and expected.has_wildcard() { :varying } else { :unsteady }
}

fn repeats(attempt: Attempt, reply: Reply) -> Bool {
  if attempt.has_passed() { attempt.step.expected.accepts(reply) } else { reply == attempt.reply }
}

// `reply` is what the attempt's step got in a session without the omitted one.
fn note_omission(edit evidence: Evidence, attempt: Attempt, omitted: Attempt, reply: Reply) {
  if repeats(attempt, reply) { return }
  if attempt.has_passed() {
    evidence.needs.push(omitted.step.line)
  } else if attempt.step.expected.accepts(reply) {
    evidence.passes_without = omitted.step.line  // The nearest one comes last, and is kept.
  } else if evidence.differs_without is none and not omitted.has_passed() {
    evidence.differs_without = omitted.step.line  // The earliest is the one to mend first.
  }
}

// Returns the position and the reply of each step that was run.
fn rerun<State, E>(
  attempts: [Attempt],
  is_omitted: pure fn(Int) -> Bool,
  start: fn() -> State fails E,
  evaluate: fn(edit State, Str) -> Reply fails E,
) -> List<(Size, Reply)> fails E {
  proved require is_ascending(steps_of(attempts))

  claim before play(script) { is_rerun_of(script, steps_of(attempts)) }

  claim if succeeds {
    every (at, _) in result { at < attempts.size }
  }

  claim if succeeds {
    any play(script) returned replies {
      (every step in script {
        any at, attempt in attempts {
          attempt.step == step and (step.role is :setup or not is_omitted(at))
        }
      })
        and (every at, attempt in attempts { is_omitted(at) or script.has(attempt.step) })
        and script.size == result.size
        and replies.size == result.size
        and every index, (at, reply) in result {
          script[index] == attempts[at].step and replies[index] == reply
        }
    }
  }

  kept = kept_positions(attempts, is_omitted)
  replies = play(kept.map(at => attempts[at].step), start, evaluate)
  List.filled_by(kept.size, at => (kept[at], replies[at]))
}

fn kept_positions(attempts: [Attempt], is_omitted: pure fn(Int) -> Bool) -> List<Size> {
  // Setup may be what makes the examples safe to run.
  claim every at, attempt in attempts {
    if attempt.step.role is :setup { result.has(at) }
  }

  // It leaves out just the examples that it was asked to.
  claim every at, attempt in attempts {
    if attempt.step.role is not :setup { result.has(at) == not is_omitted(at) }
  }

  claim every at in result { at < attempts.size }
  claim every later in 0..result.size, earlier in 0..later { result[earlier] < result[later] }

  var kept = List<Size>()
  for at, attempt in attempts {
    if attempt.step.role is :setup or not is_omitted(at) { kept.push(at) }
  }

  kept
}
