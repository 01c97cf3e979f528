import doc_examples { InvalidDocument }
import ./shell { check_lines, checked }

test "each problem is shown at its line, with what was expected and what came" {
  report = check_lines([
    "# A",
    "    >>> set x 1",
    "    >>> set x\n    ... 2",
    "    >>> get x\n    1",
    "    >>> get x\n    2",
    "<!-- examples: setup\n>>> get y\n-->",
    "    >>> raise x\n    ... 1\n    error: too\n      large",
    "# B",
    "    >>> get z\n    1",
    "    >>> get z",
    "<!-- examples: skip -->\n    >>> get z",
  ])
  expect report.describe("m.md") == """
    m.md:5: broken by the example at line 3
      input:          get x
      expected:       1
      got:            2
    m.md:10: setup is broken
      input:          get y
      expected:       [...]
      got error:      no y
    m.md:12: blocked by the setup at line 10
      input:          raise x
                      1
      expected error: too
                        large
      got no output
    m.md:17: outdated
      input:          get z
      expected:       1
      got error:      no z
    m.md:19: failed, perhaps because of the error at line 17
      input:          get z
      expected no output
      got error:      no z
    m.md:7: note: needs the example at line 3
    m.md: 3 passed, 4 failed, 1 skipped, and setup is broken
    """
}

test "a good manual gets its dependencies and its counts" {
  expect check_lines(["    >>> set x 1", "    >>> raise x 1", "    >>> get x\n    2"])
      .describe("m.md")
    == """
      m.md:2: note: needs the example at line 1
      m.md:3: note: needs the examples at lines 1, 2
      m.md: 3 passed, 0 failed, 0 skipped
      """
}

fn headlines(text: Str) -> List<Str> { text.lines().filter(line => not line.starts_with(" ")) }

test "a failure that another one affects names it" {
  report = check_lines(["    >>> set x 1\n    ok", "    >>> get x\n    2"])
  expect headlines(report.describe("m.md")) == [
    "m.md:1: outdated",
    "m.md:3: affected by the failed example at line 1",
    "m.md: 0 passed, 2 failed, 0 skipped",
  ]
}

test "replies that change from run to run are pointed out" {
  report = checked("    >>> echo $calls\n    1\n    >>> echo $calls\n    0")
  expect headlines(report.describe("m.md")) == [
    "m.md:3: failed, and its reply changes from run to run",
    "m.md:1: note: passed, but failed when it was run again",
    "m.md: 1 passed, 1 failed, 0 skipped",
  ]
}

test "without reruns, a failure is shown with no cause" {
  report = checked("    >>> set x 1\n    >>> get x", reruns: false)
  expect headlines(report.describe("m.md"))
    == ["m.md:2: failed", "m.md: 1 passed, 1 failed, 0 skipped"]
}

test "a refusal gives its line" {
  problem = InvalidDocument { line: 2, mistake: :unclosed_fence }
  expect "{problem}"
    == "line 2: this code block isn't closed within its quote, list item or document"
}

test "a manual with no examples says so" {
  expect check_lines(["Just prose."]).describe("m.md") == "m.md: no examples were found"
}
