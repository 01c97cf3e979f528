fn read(lines: [Str]) -> Document { extract(lines.join("\n"), Syntax {}) }

fn roles(section: Section) -> List<(Int, Role)> {
  section.steps.map(step => (Int(step.line), step.role))
}

test "each heading begins a section, whatever its level" {
  document = read(["    >>> a", "# One", "```", ">>> b", "2", ">>> c", "```", "## Two"])
  expect document.sections.map(section => section.title) == ["", "One", "Two"]
  expect document.sections.map(roles) == [[(1, :example)], [(4, :example), (6, :example)], []]
  expect document.sections.all(section => section.continues is none)
}

test "setup keeps its place among the examples, and isn't one of them" {
  document = read(["    >>> a", "<!-- examples: setup", ">>> b", "-->", "    >>> c"])
  expect roles(document.sections[0]) == [(1, :example), (3, :setup), (5, :example)]
  expect document.examples().map(example => example.input) == ["a", "c"]
}

test "setup accepts any output unless it gives a reply" {
  steps = read(["<!-- examples: setup", ">>> a", ">>> b", "2", "-->"]).sections[0].steps
  expect steps[0].expected.accepts(:output("3")) and not steps[0].expected.accepts(:error("3"))
  expect steps[1].expected.accepts(:output("2")) and not steps[1].expected.accepts(:output("3"))
}

test "setup that expects an error with no message accepts no output" {
  step = read(["<!-- examples: setup", ">>> a", "error:", "-->"]).sections[0].steps[0]
  expect step.expected.accepts(:error("")) and not step.expected.accepts(:output(""))
}

test "setup accepts any output whatever the wildcard is" {
  syntax = Syntax { wildcard: each("*", "* ", " * ", "error:") }
  step = extract("<!-- examples: setup\n>>> a\n-->", syntax).sections[0].steps[0]
  expect step.expected.accepts(:output(each("", "3", "3\n4")))
}

test "skip covers the next block only" {
  document =
    read(["<!-- examples: skip too", "  slow -->", "```", ">>> a", ">>> b", "```", "    >>> c"])
  expect roles(document.sections[0])
    == [(4, :skipped("too slow")), (5, :skipped("too slow")), (7, :example)]
}

test "a skip reaches past prose and setup, and doesn't cover the setup" {
  document =
    read(["<!-- examples: skip -->", "Prose.", "<!-- examples: setup\n>>> a\n-->", "    >>> b"])
  expect roles(document.sections[0]) == [(4, :setup), (6, :skipped(""))]
}

test "a skip before another language's block doesn't pass on to the next" {
  markdown = "<!-- examples: skip -->\n```sh\n>>> a\n```\n```sql\n>>> b\n```"
  expect roles(extract(markdown, Syntax { language: "sql" }).sections[0]) == [(6, :example)]
}

test "a section continues the one before it, or the nearest one with the title that it gives" {
  document = read([
    "# A b",
    "# A b",
    "<!-- examples: continues A b -->",
    "# C",
    "# D",
    "<!-- examples: continues A b -->",
    "# E",
    "<!-- examples: continues -->",
  ])
  expect document.sections.map(section => section.continues) == [none, none, 1, none, 2, 4]
}

fn expect_refusal(lines: [Str], line: LineNumber, mistake: Mistake) {
  _ = read(lines) catch problem {
    expect problem == InvalidDocument { line, mistake }
    return
  }

  expect false
}

test "a section can't continue itself, a later one or one that's missing" {
  expect_refusal(
    ["# A", "<!-- examples: continues {each("A", "B", "C")} -->", "# B"],
    2,
    :unknown_section,
  )
  expect_refusal(["<!-- examples: continues -->"], 1, :unknown_section)
}

test "continues comes once, and first" {
  before = each("<!-- examples: continues -->", "    >>> a")
  expect_refusal(["# A", before, "<!-- examples: continues -->"], 3, :late_continues)
  expect_refusal(
    ["# A", "<!-- examples: setup\n>>> a\n-->", "<!-- examples: continues -->"],
    5,
    :late_continues,
  )
}

test "a skip that covers nothing is refused" {
  after = each("", "# A\n    >>> a", "```\n```\n    >>> a", "<!-- examples: skip -->\n    >>> a")
  expect_refusal(["<!-- examples: skip -->", after], 1, :nothing_to_skip)
}

test "setup that wouldn't run is refused" {
  rest = each(" -->", " a -->", "\na\n>>> b\n-->", " >>> a\n>>> b\n-->")
  expect_refusal(["<!-- examples: setup{rest}"], 1, :setup_without_prompt)
}

test "a misspelled directive is refused" {
  expect_refusal(["<!-- examples: {each("continue", "")} -->"], 1, :unknown_directive)
}
