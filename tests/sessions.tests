import doc_examples { Counts, InvalidDocument, Reply, check }
import ./helpers { verdicts }
import ./shell { Shell, Values, check_lines, checked_without_session, evaluate }

test "a section's blocks share a session, and each example is counted at its prompt's line" {
  report = check_lines([
    "```",
    ">>> set x",
    "... 12",
    "```",
    "Later on:",
    "```",
    ">>> get x",
    "1[...]",
    ">>> get x",
    "13",
    ">>> get y",
    "error: no y",
    "```",
    "<!-- examples: skip -->",
    "    >>> set x 0",
  ])
  expect verdicts(report)
    == [(2, "passed"), (7, "passed"), (9, "failed"), (11, "passed"), (15, "skipped")]
  expect report.counts() == Counts { passed: 3, failed: 1, skipped: 1 }
  expect report.findings[2].outcome is :failed(failure) and failure.reply == :output("12")
  expect not report.is_ok()
}

test "an example with no reply has to print nothing" {
  expect verdicts(check_lines(["    >>> set x 1", "    >>> get x"]))
    == [(1, "passed"), (2, "failed")]
}

test "setup runs, and a skipped example doesn't" {
  report = check_lines([
    "<!-- examples: setup",
    ">>> set x 1",
    "-->",
    "<!-- examples: skip -->",
    "```",
    ">>> set x 2",
    "```",
    "```",
    ">>> get x",
    "1",
    "```",
  ])
  expect report.is_ok() and report.counts() == Counts { passed: 1, failed: 0, skipped: 1 }
}

test "a section sees only the ones that it continues, as they ended" {
  report = check_lines([
    "# Base",
    "    >>> set x 1",
    "## Alone",
    "    >>> get x",
    "    error: no x",
    "    >>> set y 1",
    "# Left",
    "<!-- examples: continues Base -->",
    "    >>> raise x 1",
    "# Right",
    "<!-- examples: continues Base -->",
    "    >>> get x",
    "    1",
    "# Further left",
    "<!-- examples: continues Left -->",
    "    >>> get x",
    "    2",
    "    >>> get y",
    "    error: no y",
  ])
  expect report.is_ok() and report.counts().passed == 7
}

test "an example that's in several sessions counts as it did in the first" {
  manual = [
    "# A\n    >>> get x\n    1",
    "# B\n<!-- examples: continues A -->\n    >>> set y 1",
    "# C\n<!-- examples: continues A -->\n    >>> set y 2",
  ].join("\n")

  (first, verdict) = each((1, "passed"), (0, "failed"))
  var shell = Shell { presets: [Map.of_pairs([("x", first)]), Map.of_pairs([("x", 1 - first)])] }
  report = shell.check(manual, reruns: false)
  expect shell.started == 2 and verdicts(report) == [(2, verdict), (6, "passed"), (9, "passed")]
}

test "a manual with no examples isn't OK" {
  expect not check_lines(["```", "$ set x 1", "```"]).is_ok()
}

test "a manual whose examples are all skipped is OK" {
  expect check_lines(["<!-- examples: skip -->", "    >>> get x"]).is_ok()
}

test "nothing runs if the document is invalid" {
  expect checked_without_session("    >>> get x\n```") fails InvalidDocument { line: 2, .. }
}

data Disconnected {}

test "the evaluator's own failure stops the check" {
  expect check("    >>> get x", () => 0, (edit _, _) => fail Disconnected {}) fails Disconnected {}
}

test "so does a failure at any point of the reruns, and nothing runs after it" {
  // The first run, its repeat, two reruns without one example, and two without several.
  manual = "    >>> set x 1\n    >>> set x 2\n    >>> get x\n    3"
  all_calls = 3 + 3 + 2 + 2 + 2 + 1
  fatal = each(1..=all_calls)
  var calls = 0
  expect check(
    manual,
    () => Values(),
    (edit values, input) => {
      calls += 1
      if calls == fatal { fail Disconnected {} }
      evaluate(edit values, input, calls)
    },
  ) fails Disconnected {}

  expect calls == fatal
}

port Database {
  close()
}

unique type Lease {} cleanup Database.close()

test "each session is dropped before the next one starts" {
  var starts = 0
  _ = check(
    "    >>> a\n    >>> b\n    1\n# Next\n    >>> c",
    () => {
      expect Database.close.calls.size == starts
      starts += 1
      Lease {}
    },
    (edit _, _) => Reply.output(""),
  )

  expect starts == 6 and Database.close.calls.size == starts
}

unique type Connection { queries: Int }

test "a session needn't be copyable" {
  report = check(
    "    >>> a\n    1\n    >>> b\n    2",
    () => Connection { queries: 0 },
    (edit connection, _) => {
      connection.queries += 1
      Reply.output("{connection.queries}\n")
    },
  )
  expect report.is_ok()
}
