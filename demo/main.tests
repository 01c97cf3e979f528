const manual: Str = embed "manual.md"

test "the demo's manual has one failure of each common kind" {
  report = doc_examples.check(manual, () => Calculator {}, evaluate, syntax)
  headlines =
    report.describe("manual.md").lines().filter(line => not line.starts_with(" ")).join("\n")
  expect headlines == """
    manual.md:34: broken by the example at line 32
    manual.md:42: outdated
    manual.md:53: setup is broken
    manual.md:57: blocked by the setup at line 53
    manual.md:23: note: needs the example at line 22
    manual.md:32: note: needs the example at line 22
    manual.md: 5 passed, 3 failed, 1 skipped, and setup is broken
    """
}

test "an update mends the one that's outdated" {
  update = doc_examples.update(manual, () => Calculator {}, evaluate, syntax)
  expect update.text == manual.replace("show\n1 2\n", "show\n[1, 2]\n")
  expect update.describe("manual.md") == """
    manual.md:34: left: broken by an earlier example
    manual.md:42: updated
    manual.md:57: left: blocked by setup
    manual.md: 1 updated, 2 left
    """
}
