// Directives that can't be obeyed. Passing over one would run an example that was to be skipped.

import doc_examples { Counts, InvalidDocument, Reply, Syntax, check }
import ./helpers { skip, verdicts, with_margin }
import ./shell { Shell, check_lines, checked, checked_without_session, updated_without_session }

const misplaced = "a directive goes outside the code, and isn't indented with it"

// Returns the text of the refusal, if there is one, and expects that no session started before it.
fn refusal(lines: [Str], syntax: Syntax = Syntax {}) -> Text? {
  var shell = Shell {}
  _ = shell.check(lines.join("\n"), syntax) catch InvalidDocument(problem) {
    expect shell.started == 0
    return "{problem}"
  }

  none
}

test "a skip that's indented like the example above it is refused" {
  expect refusal(["    >>> set a 1", "", "    {skip}", "    >>> set a 2"]) == "line 3: {misplaced}"
  expect verdicts(check_lines(["    >>> set a 1", "", skip, "    >>> set a 2"]))
    == [(1, "passed"), (4, "skipped")]
}

test "a skip just inside a fence is refused, unless the fence is skipped" {
  fence = "```\n{skip}\n>>> set a 1\n```"
  expect refusal([fence]) == "line 2: {misplaced}"
  expect verdicts(check_lines([skip, fence])) == [(4, "skipped")]
}

const directives: List<Text> = [
  skip,
  "<!--examples:skip slow--> a",
  "<!--\n\n  examples: skip\n-->",
  "<!-- examples: continues -->",
  "<!-- examples: setup",
  "<!-- examples: nonsense -->",
]

test "any directive is refused in indented code that has prompts, whether or not it would run" {
  code = with_margin(each("    ", "\t", ">     "), [
    each(">>> a", ">>>"),
    with_margin(each("", " ", "\t"), [each(directives)]),
    each("", ">>> b"),
  ])
  syntax = each(Syntax {}, Syntax { language: "sql" })
  expect refusal([each("", skip), code], syntax) == "line 3: {misplaced}"
}

test "any directive is refused in a fence exactly if the fence's examples would run" {
  (above, language, before, after) =
    (each("", skip), each("sql", "sh"), each(">>> a", "a"), each(">>> b", "b"))
  directive = with_margin(each("", "\t"), [each(directives)])
  fence = with_margin(each("", "> ", "    "), ["```{language}", before, directive, after, "```"])
  found = refusal([above, fence], Syntax { language: "sql" })

  has_examples = before != "a" or after != "b"
  if language == "sql" and above == "" and has_examples {
    expect found == "line 4: {misplaced}"
  } else if language == "sql" and above == skip and not has_examples {
    expect found?.starts_with("line 1: 'skip' has to be followed by a code block") == true
  } else {
    expect found is none
  }
}

test "a fence with only a bare prompt has no examples, so it may show a directive" {
  expect refusal(["```", skip, ">>>", "```"]) is none
}

test "a reply can have an ordinary comment, or a directive after a wildcard" {
  (written, reply) = each<(Text, Text)>(("[...]{skip}", skip), ("<!-- a -->", "<!-- a -->"))
  manual = each("    >>> a\n    {written}", "```\n>>> a\n{written}\n```")
  expect check(manual, () => 0, (edit _, _) => Reply.output(reply)).is_ok()
}

test "an indented skip that comes before the block's first prompt is obeyed" {
  expect verdicts(check_lines(["    {skip}", "    >>> set a 1"])) == [(2, "skipped")]
}

test "a directive that's only shown in a listing is refused" {
  listing = with_margin("    ", [each(skip, "<!-- examples: setup\n>>> echo drop\n-->")])
  lines = ["Write:\n", listing[..], "\nThen:\n\n    >>> echo a\n    b"]
  expect refusal(lines) == "line 3: {misplaced}"
  expect updated_without_session(lines.join("\n")) fails InvalidDocument { line: 3, .. }
}

test "an indented directive is obeyed above an example in the same text, or if it's no code" {
  example = "    >>> echo a\n    b"
  manual = each<Text>(
    "Write:\n\n    {skip}\n\n{example}",
    "1.  Write:\n\n    {skip}\n\nThen:\n\n{example}",
    "!!! note\n\n    {skip}\n    ```\n{example}\n    ```",
  )
  expect checked_without_session(manual).counts() == Counts { passed: 0, failed: 0, skipped: 1 }
}

test "a directive that's indented as code is obeyed exactly if an example follows in that text" {
  (first, margin) = each<(Text, Text)>(("", ""), ("> ", "> "), ("- ", "  "), ("10. ", "    "))
  indent = each("", "   ", "    ", "        ")
  directive = each(
    skip,
    "<!--\nexamples: skip\n-->",
    "<!-- examples: continues -->",
    "<!-- examples: setup\n>>> a\n-->",
  )

  // What comes between the directive and the example, and whether it ends the indented text.
  (between, is_end) = each<(Text, Bool)>(
    ("", false),
    ("    Then:", false),
    ("    ~~~^~~\n", false),
    ("    <!-- examples: setup\n    >>> a\n    -->", false),
    ("Then:", true),
    ("   <!-- a -->", true),
  )

  (example, is_indented) = each<(Text, Bool)>(
    ("    >>> a", true),
    ("    ```\n    >>> a\n    ```", true),
    ("```\n>>> a\n```", false),
  )
  below = with_margin(margin, ["", with_margin(indent, [directive]), between, "", example])
  found = refusal(["# A", "{first}Write:", below])
  has_example = is_indented and not is_end
  if indent.size >= 4 and not has_example {
    expect found == "line 4: {misplaced}"
  } else if between.contains("setup") and not has_example {
    expect found == "line {4 + directive.lines().size}: {misplaced}"
  } else {
    expect found is none
  }
}

test "what isn't read as an example doesn't get an indented directive obeyed" {
  (below, syntax) = each<(Text, Syntax)>(
    ("", Syntax {}),
    (">>>", Syntax {}),
    (">>> a", Syntax { language: "sql" }),
    ("```sh\n>>> a\n```", Syntax { language: "sql" }),
  )
  listing = with_margin("    ", [each(skip, "<!-- examples: setup\n>>> a\n-->"), below])
  expect refusal([listing, each("", "```sql\n>>> a\n```")], syntax) == "line 1: {misplaced}"
}

test "a fence may show a directive, whether or not it's indented" {
  marks = each("```", "~~~")
  fence = with_margin(each("", "    "), [marks + each("", "markdown"), each(directives), marks])
  expect verdicts(check_lines([fence, each("", "Then:"), "    >>> set a 1"])).map(found => found.1)
    == ["passed"]
}

const misspelled = "a directive is spelled '<!-- examples: skip -->', "
  + "'<!-- examples: continues -->' or '<!-- examples: setup'"

test "a mistyped directive is refused" {
  comment = each(
    "<!-- Examples: skip -->",
    "<!--- examples: skip --->",
    "<!-- example: skip -->",
    "<!-- EXAMPLES : Continues -->",
  )
  expect refusal([comment, "    >>> set a 1"]) == "line 1: {misspelled}"
}

test "a comment that only talks about examples is ordinary" {
  comment = each(
    "<!-- Examples: these need work -->",
    "<!-- Example setup for a laptop -->",
    "<!-- Example: skipping rows -->",
  )
  expect verdicts(check_lines([comment, "    >>> set a 1"])) == [(2, "passed")]
}

test "every spelling that's near a directive's is refused" {
  opening = each("<!--", "<!-- ", "<!---", "<!-----\t")
  label = each("example", "examples", "Example", "eXAMPLES") + each(":", " :  ")
  word = each("skip", "SKIP", "Setup", "continues")
  comment = "{opening}{label}{word}{each("-->", " a --->", ", slow -->", "—slow -->")}"
  is_directive = comment.starts_with("<!--examples:") or comment.starts_with("<!-- examples:")
  if not is_directive {
    expect refusal([comment, "    >>> set a 1"]) == "line 1: {misspelled}"
  }
}

test "a directive whose own word is mistyped is refused as unknown" {
  expect refusal(["<!-- examples: {each("SKIP", "Setup", "skip,")} -->", "    >>> set a 1"])
    == "line 1: a directive has to be 'setup', 'skip' or 'continues'"
}

test "a comment that lacks a part of a directive, or has more between them, is ordinary" {
  text = each(
    "Examples skip",
    "Examples:",
    "Examples:: skip",
    "Examples: don't skip",
    "Examples: continue",
    "Examples: skip{each("s", "2", "_rows", "é")}",
    "Exampless: skip",
    "Exampl: skip",
    "My examples: skip",
    "-->Examples: skip",
  )
  expect verdicts(check_lines(["<!-- {text} -->", "    >>> set a 1"])) == [(2, "passed")]
}

// Each @ is a place for a comment, and each manual is fine without one.
const places: List<Text> = [
  "@\n    >>> a",
  "    @\n    >>> a",
  "- @\n\n```\n>>> a\n```",
  "> @\n\n    >>> a",
  "Prose. @",
  "Prose\nthat wraps. @",
  "# A @",
  "<!-- a --> @",
  "@ Prose.",
  "`@`",
  "\\@",
  "    >>> a\n    @",
  "    >>> a\n    [...]@",
  "```\n@\n>>> a\n```",
  "```\n@\n```",
  "{skip}\n```\n@\n>>> a\n```",
  "<!-- a\n@\nb -->",
  "<!-- a @ -->",
  "<!-- a\n@ <!-- b -->",
  "Prose <!-- a\nb @ -->",
  "<!-- examples: setup\n>>> a\n@\n-->",
]

test "a mistyped directive is refused just where a directive is noticed" {
  place = each(places)
  syntax = each(Syntax {}, Syntax { language: "sql" })
  expect refusal([place.replace("@", "")], syntax) is none

  is_noticed = refusal([place.replace("@", "<!-- examples: nonsense -->")], syntax) is not none
  found =
    refusal([place.replace("@", each("<!-- Example: skip -->", "<!---examples:setup-->"))], syntax)
  line = place.cut('@').0.count("\n") + 1
  expect found == if is_noticed { some("line {line}: {misspelled}") } else { none }
}

test "a mistyped directive may be wrapped, or left open" {
  comment =
    each("<!--\nExamples: skip\n-->", "<!---\n\nexamples:\nskip", "<!-- Example: setup\n>>> a")
  manual = each(
    "\n{comment}",
    with_margin("> ", ["", comment, "-->"]),
    "```\n{comment}\n>>> a\n```",
    with_margin("    ", [">>> a", comment]),
  )
  expect refusal([manual]) == "line 2: {misspelled}"
}

const unclosed = "this comment isn't closed within its margin, and before the next directive"

test "a directive inside another comment is refused" {
  comment = each<Text>(
    "<!-- a {skip}",
    "<!-- a\n<!--\nexamples: skip -->",
    "<!-- a\n> <!--\n> examples: skip -->",
    "<!-- a\n{skip} <!-- b -->",
    "<!-- a <!-- b <!-- examples: skip <!-- c -->",
    "<!-- a `{skip}` -->",
    "<!-- examples: skip <!-- examples: continues -->",
  )
  expect refusal(["", with_margin(each("", "> ", "    "), [comment]), "", "    >>> set a 1"])
    == "line 2: {unclosed}"
}

test "so is one inside a comment that begins after other text" {
  before = each("Prose", "# A", "<!-- a -->")
  expect refusal(["{before} <!-- b {each<Text>(skip, "`{skip}`")}", "", "    >>> set a 1"])
    == "line 1: a directive can't share its line with other text"
  expect refusal(["Prose <!-- a", "b <!--", "examples: skip -->", "", "    >>> set a 1"])
    == "line 2: a directive can't share its line with other text"
}

test "a comment may have an ordinary one inside it, and a quoted directive after it" {
  comment = each<Text>("<!-- a <!-- b --> `{skip}`", "<!-- a <!--> examples: skip")
  expect verdicts(check_lines(["{each("", "Prose ")}{comment}", "", "    >>> set a 1"]))
    == [(3, "passed")]
}

test "indented code that only opens like a fence can't show a directive at a line's start" {
  expect refusal([with_margin("    ", ["~~~", skip]), "Prose.", "", "    >>> set a 1"])
    == "line 2: {misplaced}"
  code = with_margin("    ", ["~~~", "<!-- a {skip}"])
  expect verdicts(check_lines([code, "Prose.", "", "    >>> set a 1"])) == [(5, "passed")]
}

test "a note can continue a section, and have setup" {
  note = [
    "<!-- examples: continues A -->",
    "<!-- examples: setup\n>>> add a 1\n-->",
    ">>> get a\n2",
  ].join("\n")
  report = checked("# A\n    >>> set a 1\n# B\n!!! note\n{with_margin("    ", [note])}")
  expect report.describe("m")
    == "m:9: note: needs the example at line 2\nm: 2 passed, 0 failed, 0 skipped"
}
