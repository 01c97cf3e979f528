// The causes that are given when a tool's replies have timings in them.

import doc_examples { Cause }
import ./helpers { causes, with_margin }
import ./shell { checked }

fn timed_causes(lines: [Str]) -> List<(Int, Cause)> { causes(checked(with_margin("    ", lines))) }

test "a timed example can be broken by an earlier one" {
  expect timed_causes([">>> set a 1", ">>> set a 2", ">>> time a", "1 in [...] ms"])
    == [(3, :broken_by(2))]
}

test "or by the first of two" {
  expect timed_causes([">>> set a 1", ">>> set a 2", ">>> set a 3", ">>> time a", "1 in [...] ms"])
    == [(4, :broken_by(2))]
}

test "a timed example that no rerun mends is outdated" {
  expect timed_causes([">>> set a 1", ">>> set a 2", ">>> time a", "7 in [...] ms"])
    == [(3, :outdated)]
}

test "but it's unsteady if an earlier example failed" {
  expect timed_causes([">>> set a 1", "ok", ">>> time a", "7 in [...] ms"])
    == [(1, :outdated), (3, :unsteady)]
}

test "or if the manual has no wildcard" {
  expect timed_causes([">>> set a 1", ">>> set a 2", ">>> time a", "1 in 0 ms"]) == [(3, :unsteady)]
}

test "or if it passes when its session is repeated" {
  // The timing is the count of calls, so it's 2 in the first run and 4 in the second.
  expect timed_causes([">>> set a 1", ">>> time a", "[...] in 4 ms"]) == [(2, :unsteady)]
}
