// The causes that are given when a tool's replies have timings in them.

import doc_examples { Cause, Reply, check }
import ./helpers { causes }
import ./registers { Registers, evaluate }

// "time x" prints a register, and how often that has been asked for in all sessions.
fn timed_causes(lines: [Str]) -> List<(Int, Cause)> {
  var calls = 0
  causes(
    check(
      lines.map(line => "    {line}").join("\n"),
      () => Registers(),
      (edit registers, input) => {
        name = input.strip_prefix("time ") else return evaluate(edit registers, input)
        calls += 1
        Reply.output("{evaluate(edit registers, name).content()} in {calls} ms")
      },
    )
  )
}

test "a timed example can be broken by an earlier one" {
  expect timed_causes([">>> a = 1", ">>> a = 2", ">>> time a", "1 in [...] ms"])
    == [(3, :broken_by(2))]
}

test "or by the first of two" {
  expect timed_causes([">>> a = 1", ">>> a = 2", ">>> a = 3", ">>> time a", "1 in [...] ms"])
    == [(4, :broken_by(2))]
}

test "a timed example that no rerun mends is outdated" {
  expect timed_causes([">>> a = 1", ">>> a = 2", ">>> time a", "7 in [...] ms"]) == [(3, :outdated)]
}

test "but it's unsteady if an earlier example failed" {
  expect timed_causes([">>> a = 1", "ok", ">>> time a", "7 in [...] ms"])
    == [(1, :outdated), (3, :unsteady)]
}

test "or if the manual has no wildcard" {
  expect timed_causes([">>> a = 1", ">>> a = 2", ">>> time a", "1 in 0 ms"]) == [(3, :unsteady)]
}

test "or if it passes when its session is repeated" {
  expect timed_causes([">>> a = 1", ">>> time a", "[...] in 2 ms"]) == [(2, :unsteady)]
}
