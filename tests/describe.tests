import ./registers { check_lines }

test "each problem is shown at its line, with what was expected and what came" {
  report = check_lines([
    "# A",
    "    >>> x = 1",
    "    >>> x =\n    ... 2",
    "    >>> x\n    1",
    "    >>> x\n    2",
    "<!-- examples: setup\n>>> y\n-->",
    "    >>> x +=\n    ... 1\n    error: too\n      large",
    "# B",
    "    >>> z\n    1",
    "    >>> z",
    "<!-- examples: skip -->\n    >>> z",
  ])
  expect report.describe("m.md") == """
    m.md:5: broken by the example at line 3
      input:          x
      expected:       1
      got:            2
    m.md:10: setup is broken
      input:          y
      expected:       [...]
      got error:      no y
    m.md:12: blocked by the setup at line 10
      input:          x +=
                      1
      expected error: too
                        large
      got no output
    m.md:17: outdated
      input:          z
      expected:       1
      got error:      no z
    m.md:19: failed, perhaps because of the error at line 17
      input:          z
      expected no output
      got error:      no z
    m.md:7: note: needs the example at line 3
    m.md: 3 passed, 4 failed, 1 skipped, and setup is broken
    """
}

test "a good manual gets its dependencies and its counts" {
  expect check_lines(["    >>> x = 1", "    >>> x += 1", "    >>> x\n    2"]).describe("m.md")
    == """
      m.md:2: note: needs the example at line 1
      m.md:3: note: needs the examples at lines 1, 2
      m.md: 3 passed, 0 failed, 0 skipped
      """
}

test "a manual with no examples says so" {
  expect check_lines(["Just prose."]).describe("m.md") == "m.md: no examples were found"
}
