// Reruns a session with examples left out, to see what each does to the ones after it.

import ./reply { Reply }
import ./session { play }
import ./verdict { Attempt, Evidence }

// Returns what the reruns showed about each attempt.
pub fn investigate<State, E>(
  attempts: [Attempt],
  start: fn() -> State fails E,
  evaluate: fn(edit State, Str) -> Reply fails E,
) -> List<Evidence> fails E {
  // What changes when nothing is left out can't be put down to an earlier example.
  again = play(attempts.map(attempt => attempt.step), start, evaluate)
  var evidence = List.filled_by(attempts.size, at => {
    Evidence { is_steady: repeats(attempts[at], again[at]) }
  })

  last_example = attempts.find_last_where(attempt => attempt.step.role is :example) else 0
  for omitted in 0..last_example {
    if attempts[omitted].step.role is :setup { continue }
    for (at, reply) in rerun(
      attempts[..last_example + 1],
      other => other == omitted,
      start,
      evaluate,
    ) {
      if at > omitted {
        note_omission(edit evidence[at], attempts[at], attempts[omitted], reply)
      }
    }
  }

  evidence
}

fn repeats(attempt: Attempt, reply: Reply) -> Bool {
  if attempt.has_passed() { attempt.step.expected.accepts(reply) } else { reply == attempt.reply }
}

// `reply` is what the attempt's step got in a session without the omitted one.
fn note_omission(edit evidence: Evidence, attempt: Attempt, omitted: Attempt, reply: Reply) {
  if attempt.has_passed() and not repeats(attempt, reply) { evidence.needs.push(omitted.step.line) }
}

// Returns the position and the reply of each step that was run.
fn rerun<State, E>(
  attempts: [Attempt],
  is_omitted: pure fn(Int) -> Bool,
  start: fn() -> State fails E,
  evaluate: fn(edit State, Str) -> Reply fails E,
) -> List<(Size, Reply)> fails E {
  kept = kept_positions(attempts, is_omitted)
  replies = play(kept.map(at => attempts[at].step), start, evaluate)
  List.filled_by(kept.size, at => (kept[at], replies[at]))
}

fn kept_positions(attempts: [Attempt], is_omitted: pure fn(Int) -> Bool) -> List<Size> {
  // Setup may be what makes the examples safe to run.
  claim every at, attempt in attempts {
    if attempt.step.role is :setup { result.has(at) }
  }

  claim every at in result { at < attempts.size }

  var kept = List<Size>()
  for at, attempt in attempts {
    if attempt.step.role is :setup or not is_omitted(at) { kept.push(at) }
  }

  kept
}
