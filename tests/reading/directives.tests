// Where a directive is obeyed, where it may be shown, and where it's refused as misplaced.

import doc_examples { Counts, InvalidDocument, Reply, Syntax, check }
import ../helpers { skip, verdicts, with_margin }
import ../shell { check_lines, checked, checked_without_session, updated_without_session }
import ./summaries { refusal }

const misplaced = "a directive goes outside the code, and isn't indented with it"

test "a skip that's indented like the example above it is refused" {
  expect refusal(["    >>> set a 1", "", "    {skip}", "    >>> set a 2"]) == "line 3: {misplaced}"
  expect verdicts(check_lines(["    >>> set a 1", "", skip, "    >>> set a 2"]))
    == [(1, "passed"), (4, "skipped")]
}

test "a skip just inside a fence is refused, unless the fence is skipped" {
  fence = "```\n{skip}\n>>> set a 1\n```"
  expect refusal([fence]) == "line 2: {misplaced}"
  expect verdicts(check_lines([skip, fence])) == [(4, "skipped")]
}

const directives: List<Text> = [
  skip,
  "<!--examples:skip slow--> a",
  "<!--\n\n  examples: skip\n-->",
  "<!-- examples: continues -->",
  "<!-- examples: setup",
  "<!-- examples: nonsense -->",
]

test "any directive is refused in indented code that has prompts, whether or not it would run" {
  code = with_margin(each("    ", "\t", ">     "), [
    each(">>> a", ">>>"),
    with_margin(each("", " ", "\t"), [each(directives)]),
    each("", ">>> b"),
  ])
  syntax = each(Syntax {}, Syntax { language: "sql" })
  expect refusal([each("", skip), code], syntax) == "line 3: {misplaced}"
}

test "any directive is refused in a fence exactly if the fence's examples would run" {
  (above, language, before, after) =
    (each("", skip), each("sql", "sh"), each(">>> a", "a"), each(">>> b", "b"))
  directive = with_margin(each("", "\t"), [each(directives)])
  fence = with_margin(each("", "> ", "    "), ["```{language}", before, directive, after, "```"])
  found = refusal([above, fence], Syntax { language: "sql" })

  has_examples = before != "a" or after != "b"
  if language == "sql" and above == "" and has_examples {
    expect found == "line 4: {misplaced}"
  } else if language == "sql" and above == skip and not has_examples {
    expect found?.starts_with("line 1: 'skip' has to be followed by a code block") == true
  } else {
    expect found is none
  }
}

test "a fence with only a bare prompt has no examples, so it may show a directive" {
  expect refusal(["```", skip, ">>>", "```"]) is none
}

test "a reply can have an ordinary comment, or a directive after a wildcard" {
  (written, reply) = each<(Text, Text)>(("[...]{skip}", skip), ("<!-- a -->", "<!-- a -->"))
  manual = each("    >>> a\n    {written}", "```\n>>> a\n{written}\n```")
  expect check(manual, () => 0, (edit _, _) => Reply.output(reply)).is_ok()
}

test "an indented skip that comes before the block's first prompt is obeyed" {
  expect verdicts(check_lines(["    {skip}", "    >>> set a 1"])) == [(2, "skipped")]
}

test "a directive that's only shown in a listing is refused" {
  listing = with_margin("    ", [each(skip, "<!-- examples: setup\n>>> echo drop\n-->")])
  lines = ["Write:\n", listing[..], "\nThen:\n\n    >>> echo a\n    b"]
  expect refusal(lines) == "line 3: {misplaced}"
  expect updated_without_session(lines.join("\n")) fails InvalidDocument { line: 3, .. }
}

test "an indented directive is obeyed above an example in the same text, or if it's no code" {
  example = "    >>> echo a\n    b"
  manual = each<Text>(
    "Write:\n\n    {skip}\n\n{example}",
    "1.  Write:\n\n    {skip}\n\nThen:\n\n{example}",
    "!!! note\n\n    {skip}\n    ```\n{example}\n    ```",
  )
  expect checked_without_session(manual).counts() == Counts { passed: 0, failed: 0, skipped: 1 }
}

test "a directive that's indented as code is obeyed exactly if an example follows in that text" {
  (first, margin) = each<(Text, Text)>(("", ""), ("> ", "> "), ("- ", "  "), ("10. ", "    "))
  indent = each("", "   ", "    ", "        ")
  directive = each(
    skip,
    "<!--\nexamples: skip\n-->",
    "<!-- examples: continues -->",
    "<!-- examples: setup\n>>> a\n-->",
  )

  // What comes between the directive and the example, and whether it ends the indented text.
  (between, is_end) = each<(Text, Bool)>(
    ("", false),
    ("    Then:", false),
    ("    ~~~^~~\n", false),
    ("    <!-- examples: setup\n    >>> a\n    -->", false),
    ("Then:", true),
    ("   <!-- a -->", true),
  )

  (example, is_indented) = each<(Text, Bool)>(
    ("    >>> a", true),
    ("    ```\n    >>> a\n    ```", true),
    ("```\n>>> a\n```", false),
  )
  below = with_margin(margin, ["", with_margin(indent, [directive]), between, "", example])
  found = refusal(["# A", "{first}Write:", below])
  has_example = is_indented and not is_end
  if indent.size >= 4 and not has_example {
    expect found == "line 4: {misplaced}"
  } else if between.contains("setup") and not has_example {
    expect found == "line {4 + directive.lines().size}: {misplaced}"
  } else {
    expect found is none
  }
}

test "what isn't read as an example doesn't get an indented directive obeyed" {
  (below, syntax) = each<(Text, Syntax)>(
    ("", Syntax {}),
    (">>>", Syntax {}),
    (">>> a", Syntax { language: "sql" }),
    ("```sh\n>>> a\n```", Syntax { language: "sql" }),
  )
  listing = with_margin("    ", [each(skip, "<!-- examples: setup\n>>> a\n-->"), below])
  expect refusal([listing, each("", "```sql\n>>> a\n```")], syntax) == "line 1: {misplaced}"
}

test "a fence may show a directive, whether or not it's indented" {
  marks = each("```", "~~~")
  fence = with_margin(each("", "    "), [marks + each("", "markdown"), each(directives), marks])
  expect verdicts(check_lines([fence, each("", "Then:"), "    >>> set a 1"])).map(found => found.1)
    == ["passed"]
}

test "indented code that only opens like a fence can't show a directive at a line's start" {
  expect refusal([with_margin("    ", ["~~~", skip]), "Prose.", "", "    >>> set a 1"])
    == "line 2: {misplaced}"
  code = with_margin("    ", ["~~~", "<!-- a {skip}"])
  expect verdicts(check_lines([code, "Prose.", "", "    >>> set a 1"])) == [(5, "passed")]
}

test "a note can continue a section, and have setup" {
  note = [
    "<!-- examples: continues A -->",
    "<!-- examples: setup\n>>> add a 1\n-->",
    ">>> get a\n2",
  ].join("\n")
  report = checked("# A\n    >>> set a 1\n# B\n!!! note\n{with_margin("    ", [note])}")
  expect report.describe("m")
    == "m:9: note: needs the example at line 2\nm: 2 passed, 0 failed, 0 skipped"
}
