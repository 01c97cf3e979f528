import doc_examples { Counts }
import ./helpers { causes }
import ./shell { Shell, check_lines }

test "failures after broken setup are blocked by the first that broke, and others still pass" {
  report = check_lines([
    "<!-- examples: setup\n>>> set y 2\n>>> sett x 1\n>>> sett z 1\n-->",
    "    >>> get x\n    1",
    "    >>> get y\n    2",
  ])
  expect causes(report) == [(6, :blocked_by_setup(3))]
  expect report.counts() == Counts { passed: 1, failed: 1, skipped: 0 }
  expect report.broken_setup.map(setup => setup.step.line) == [3, 4]
  expect report.broken_setup[0].reply == :error("unknown command")
}

test "broken setup blocks the sections that continue it, and nothing before or beside it" {
  report = check_lines([
    "# A\n    >>> get x\n    1",
    "<!-- examples: setup\n>>> sett x 1\n-->",
    "# B\n    >>> get x\n    1",
    "# C\n<!-- examples: continues A -->\n    >>> get x\n    1",
    "# D\n<!-- examples: continues A -->\n    >>> get x\n    1",
  ])
  blocked = causes(report).filter(((_, cause)) => cause is :blocked_by_setup(_))
  expect blocked == [(12, :blocked_by_setup(5)), (16, :blocked_by_setup(5))]
  expect report.counts().failed == 4 and report.broken_setup.size == 1
}

test "setup that gets the wrong reply is broken, and spoils the report by itself" {
  report = check_lines(["    >>> set x 1", "<!-- examples: setup\n>>> get x\n2\n-->"])
  expect report.counts().failed == 0 and report.broken_setup.size == 1 and not report.is_ok()
}

test "setup that only breaks in a later session is reported" {
  manual = [
    "# A\n<!-- examples: setup\n>>> raise x 1\n-->",
    "# B\n<!-- examples: continues A -->\n    >>> get x\n    1",
    "# C\n<!-- examples: continues A -->\n    >>> get x\n    1",
  ].join("\n")

  var shell = Shell { presets: [Map.of_pairs([("x", 0)])] }
  report = shell.check(manual, reruns: false)
  expect causes(report) == [(11, :blocked_by_setup(3))]
  expect report.broken_setup.map(setup => setup.step.line) == [3]
}

test "setup that only breaks in a later session doesn't block a failure in the first" {
  manual = [
    "# A\n<!-- examples: setup\n>>> raise x 1\n-->\n    >>> get x\n    2",
    "# B\n<!-- examples: continues A -->\n    >>> set y 1",
    "# C\n<!-- examples: continues A -->\n    >>> set y 2",
  ].join("\n")

  var shell = Shell { presets: [Map.of_pairs([("x", 0)])] }
  report = shell.check(manual, reruns: false)
  expect causes(report) == [(5, :undiagnosed)]
  expect report.broken_setup.map(setup => setup.step.line) == [3]
}

test "setup runs even if no example comes after it" {
  report = check_lines(["    >>> set x 1", "# A\n<!-- examples: setup\n>>> sett x 1\n-->"])
  expect report.broken_setup.map(setup => setup.step.line) == [4] and not report.is_ok()
}

test "a rerun goes on past setup that breaks in it, and may stop before setup that's further down" {
  manual = [
    "    >>> set x 1",
    "<!-- examples: setup\n>>> raise x 1\n-->",
    "    >>> set y 1",
    "<!-- examples: setup\n>>> set z 1\n-->",
  ].join("\n")

  var shell = Shell {}
  expect shell.check(manual).is_ok()
  expect shell.sessions().join([]).last_items(3) == ["set z 1", "raise x 1", "set y 1"]
}
