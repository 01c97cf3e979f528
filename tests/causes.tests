import doc_examples { Reply, check }
import ./helpers { causes }
import ./registers { Registers, check_lines, evaluate }

test "examples that fail by themselves are each outdated" {
  report = check_lines(["    >>> x = 1", "    >>> x\n    2", "    >>> x\n    3"])
  expect causes(report) == [(2, :outdated), (4, :outdated)]
}

test "an example that passes without an earlier one is broken by it" {
  report = check_lines(["    >>> x = 1", "    >>> x = 2", "    >>> y = 3", "    >>> x\n    1"])
  expect causes(report) == [(4, :broken_by(2))]
}

test "where leaving out either of two would do, the nearer is named" {
  report = check_lines(["    >>> x = 0", "    >>> x += 1", "    >>> x += 1", "    >>> x\n    1"])
  expect causes(report) == [(4, :broken_by(3))]
}

test "where two have to be left out, the first of them is named" {
  report = check_lines([
    "    >>> x = 1", "    >>> y = 1", "    >>> x = 2", "    >>> x = 3", "    >>> x\n    1",
    "    >>> y\n    2",
  ])
  expect causes(report) == [(5, :broken_by(3)), (7, :outdated)]
}

test "an example can be broken from a section that it continues" {
  report = check_lines([
    "    >>> x = 1",
    "# Next\n<!-- examples: continues -->",
    "    >>> x\n    error: no x",
  ])
  expect causes(report) == [(4, :broken_by(1))]
}

test "an example that uses a failed one's result isn't called outdated" {
  report = check_lines(["    >>> x = 1\n    ok", "    >>> x\n    2", "    >>> y\n    3"])
  expect causes(report) == [(1, :outdated), (3, :affected_by(1)), (5, :outdated)]
}

test "nor is one that may lack the effect of an input that was refused" {
  report = check_lines(["    >>> x := 1", "    >>> x\n    1", "    >>> x += 1"])
  expect causes(report) == [(1, :outdated), (2, :after_error(1)), (4, :after_error(1))]
}

test "an expected error excuses nothing, even if its wording changed" {
  report = check_lines(["    >>> x\n    error: unknown x", "    >>> x\n    1"])
  expect causes(report) == [(1, :outdated), (3, :outdated)]
}

test "setup is never blamed by leaving it out" {
  report = check_lines([
    "<!-- examples: setup\n>>> x = 1\n-->",
    "    >>> y = 1",
    "    >>> x\n    error: no x",
  ])
  expect causes(report) == [(5, :outdated)]
}

test "a reply that changes by itself isn't blamed on an earlier example" {
  var calls = 0
  report = check(
    "    >>> a\n    [...]\n    >>> b\n    5",
    () => 0,
    (edit _, _) => {
      calls += 1
      Reply.output("{calls}")
    },
  )
  expect causes(report) == [(3, :unsteady)]
}

test "without reruns, no failure is called outdated" {
  report = check("    >>> x", () => Registers(), evaluate, reruns: false)
  expect causes(report) == [(1, :undiagnosed)]
}
