import ./helpers { causes }
import ./shell { check_lines, checked }

test "examples that fail by themselves are each outdated" {
  report = check_lines(["    >>> set x 1", "    >>> get x\n    2", "    >>> get x\n    3"])
  expect causes(report) == [(2, :outdated), (4, :outdated)]
}

test "an example that passes without an earlier one is broken by it" {
  report =
    check_lines(["    >>> set x 1", "    >>> set x 2", "    >>> set y 3", "    >>> get x\n    1"])
  expect causes(report) == [(4, :broken_by(2))]
}

test "where leaving out either of two would do, the nearer is named" {
  report = check_lines([
    "    >>> set x 0",
    "    >>> raise x 1",
    "    >>> raise x 1",
    "    >>> get x\n    1",
  ])
  expect causes(report) == [(4, :broken_by(3))]
}

test "where two have to be left out, the first of them is named" {
  report = check_lines([
    "    >>> set x 1",
    "    >>> set y 1",
    "    >>> set x 2",
    "    >>> set x 3",
    "    >>> get x\n    1",
    "    >>> get y\n    2",
  ])
  expect causes(report) == [(5, :broken_by(3)), (7, :outdated)]
}

test "an example can be broken from a section that it continues" {
  report = check_lines([
    "    >>> set x 1",
    "# Next\n<!-- examples: continues -->",
    "    >>> get x\n    error: no x",
  ])
  expect causes(report) == [(4, :broken_by(1))]
}

test "an example that uses a failed one's result isn't called outdated" {
  report = check_lines(["    >>> set x 1\n    ok", "    >>> get x\n    2", "    >>> get y\n    3"])
  expect causes(report) == [(1, :outdated), (3, :affected_by(1)), (5, :outdated)]
}

test "nor is one that may lack the effect of an input that was refused" {
  report = check_lines(["    >>> sett x 1", "    >>> get x\n    1", "    >>> raise x 1"])
  expect causes(report) == [(1, :outdated), (2, :after_error(1)), (4, :after_error(1))]
}

test "an expected error excuses nothing, even if its wording changed" {
  report = check_lines(["    >>> get x\n    error: unknown x", "    >>> get x\n    1"])
  expect causes(report) == [(1, :outdated), (3, :outdated)]
}

test "setup is never blamed by leaving it out" {
  report = check_lines([
    "<!-- examples: setup\n>>> set x 1\n-->",
    "    >>> set y 1",
    "    >>> get x\n    error: no x",
  ])
  expect causes(report) == [(5, :outdated)]
}

test "a reply that changes by itself isn't blamed on an earlier example" {
  report = checked("    >>> echo $calls\n    [...]\n    >>> echo $calls\n    5")
  expect causes(report) == [(3, :unsteady)]
}

test "without reruns, no failure is called outdated" {
  report = checked("    >>> get x", reruns: false)
  expect causes(report) == [(1, :undiagnosed)]
}
