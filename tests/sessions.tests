import doc_examples { Counts, InvalidDocument, Reply, check }
import ./helpers { verdicts }
import ./registers { Registers, check_lines, evaluate }

test "a section's blocks share a session, and each example is counted at its prompt's line" {
  report = check_lines([
    "```",
    ">>> x =",
    "... 12",
    "```",
    "Later on:",
    "```",
    ">>> x",
    "1[...]",
    ">>> x",
    "13",
    ">>> y",
    "error: no y",
    "```",
    "<!-- examples: skip -->",
    "    >>> x = 0",
  ])
  expect verdicts(report)
    == [(2, "passed"), (7, "passed"), (9, "failed"), (11, "passed"), (15, "skipped")]
  expect report.counts() == Counts { passed: 3, failed: 1, skipped: 1 }
  expect report.findings[2].outcome is :failed(failure) and failure.reply == :output("12")
  expect not report.is_ok()
}

test "an example with no reply has to print nothing" {
  expect verdicts(check_lines(["    >>> x = 1", "    >>> x"])) == [(1, "passed"), (2, "failed")]
}

test "setup runs, and a skipped example doesn't" {
  report = check_lines([
    "<!-- examples: setup",
    ">>> x = 1",
    "-->",
    "<!-- examples: skip -->",
    "```",
    ">>> x = 2",
    "```",
    "```",
    ">>> x",
    "1",
    "```",
  ])
  expect report.is_ok() and report.counts() == Counts { passed: 1, failed: 0, skipped: 1 }
}

test "a section sees only the ones that it continues, as they ended" {
  report = check_lines([
    "# Base",
    "    >>> x = 1",
    "## Alone",
    "    >>> x",
    "    error: no x",
    "    >>> y = 1",
    "# Left",
    "<!-- examples: continues Base -->",
    "    >>> x += 1",
    "# Right",
    "<!-- examples: continues Base -->",
    "    >>> x",
    "    1",
    "# Further left",
    "<!-- examples: continues Left -->",
    "    >>> x",
    "    2",
    "    >>> y",
    "    error: no y",
  ])
  expect report.is_ok() and report.counts().passed == 7
}

test "an example that's in several sessions counts as it did in the first" {
  manual = [
    "# A\n    >>> x\n    1",
    "# B\n<!-- examples: continues A -->\n    >>> y = 1",
    "# C\n<!-- examples: continues A -->\n    >>> y = 2",
  ].join("\n")

  (first, verdict) = each((1, "passed"), (0, "failed"))
  var sessions = 0
  report = check(manual, () => {
    sessions += 1
    Map.of_pairs([("x", if sessions == 1 { first } else { 1 - first })])
  }, evaluate, reruns: false)

  expect sessions == 2 and verdicts(report) == [(2, verdict), (6, "passed"), (9, "passed")]
}

test "a manual with no examples isn't OK" {
  expect not check_lines(["```", "$ x = 1", "```"]).is_ok()
}

test "a manual whose examples are all skipped is OK" {
  expect check_lines(["<!-- examples: skip -->", "    >>> x"]).is_ok()
}

test "nothing runs if the document is invalid" {
  var starts = 0
  expect check("    >>> x\n```", () => {
    starts += 1
    Registers()
  }, evaluate) fails InvalidDocument { line: 2, .. }

  expect starts == 0
}

data Disconnected {}

test "the evaluator's own failure stops the check" {
  expect check("    >>> x", () => 0, (edit _, _) => fail Disconnected {}) fails Disconnected {}
}

test "so does a failure at any point of the reruns, and nothing runs after it" {
  // The first run, its repeat, two reruns without one example, and two without several.
  manual = "    >>> x = 1\n    >>> x = 2\n    >>> x\n    3"
  all_calls = 3 + 3 + 2 + 2 + 2 + 1
  fatal = each(1..=all_calls)
  var calls = 0
  expect check(
    manual,
    () => Registers(),
    (edit registers, input) => {
      calls += 1
      if calls == fatal { fail Disconnected {} }
      evaluate(edit registers, input)
    },
  ) fails Disconnected {}

  expect calls == fatal
}

port Database {
  close()
}

unique type Lease {} cleanup Database.close()

test "each session is dropped before the next one starts" {
  var starts = 0
  _ = check(
    "    >>> a\n    >>> b\n    1\n# Next\n    >>> c",
    () => {
      expect Database.close.calls.size == starts
      starts += 1
      Lease {}
    },
    (edit _, _) => Reply.output(""),
  )

  expect starts == 6 and Database.close.calls.size == starts
}

unique type Connection { queries: Int }

test "a session needn't be copyable" {
  report = check(
    "    >>> a\n    1\n    >>> b\n    2",
    () => Connection { queries: 0 },
    (edit connection, _) => {
      connection.queries += 1
      Reply.output("{connection.queries}\n")
    },
  )
  expect report.is_ok()
}
