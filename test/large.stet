// Runs large and awkward manuals through the built package, and counts the evaluations.

import doc_examples { Counts, Reply, Syntax, check, update }

// The tool replies with the number of inputs that its session has had. For "time", it adds a
// timing that's never the same.
fn measure(
  name: Str,
  manual: Str,
  expected: Counts,
  most_evaluations: Int,
  reruns: Bool = true,
  sections: List<Text>? = none,
) {
  began = Clock.monotonic()
  var evaluations = 0
  report = check(
    manual,
    () => 0,
    (edit inputs, input) => {
      evaluations += 1
      inputs += 1
      Reply.output(if input == "time" { "{inputs} in {evaluations} ms" } else { "{inputs}" })
    },
    reruns: reruns,
    sections: sections,
  )

  size = report.describe(name).size
  Console.print(
    "{name}: {evaluations} evaluations, {size} bytes of report, {Clock.monotonic() - began}"
  )
  if report.counts() != expected { panic("the counts are wrong") }
  if evaluations > most_evaluations { panic("there were too many evaluations") }
}

// The tool replies with its input, which has a line break for each semicolon.
fn measure_update(
  name: Str,
  manual: Str,
  updated: Int,
  left: Int,
  most_evaluations: Int,
  sections: List<Text>? = none,
  syntax: Syntax = Syntax {},
) {
  began = Clock.monotonic()
  var evaluations = 0
  result = update(
    manual,
    () => 0,
    (edit _, input) => {
      evaluations += 1
      Reply.output(input.replace(";", "\n"))
    },
    syntax,
    sections: sections,
  )

  text = result.describe(name)
  Console.print(
    "{name}: {evaluations} evaluations, {result.text.size} bytes of manual, {Clock.monotonic() - began}"
  )
  if not text.ends_with(": {updated} updated, {left} left") { panic("the counts are wrong") }
  if evaluations > most_evaluations { panic("there were too many evaluations") }
}

fn measure_updates() {
  sections = "# Part\n```\n>>> a;b\nold\n>>> c\n```\n".repeat(50_000)
  measure_update("outdated sections", sections, 100_000, 0, 250_000)
  measure_update("one outdated block", "    >>> a\n    old\n".repeat(1000), 1000, 0, 2_000_000)

  unwritable = ["```", ">>> a", "... a", "error: a", "<!-- examples: skip -->"].map(
    reply => "# Part\n```\n>>> {reply}\n```\n"
  )
  measure_update("unwritable replies", unwritable.join("").repeat(20_000), 0, 100_000, 200_000)

  // Each new reply would be outside its block.
  padded = "# Part\n    >>> a\n".repeat(100_000)
  measure_update("a padded prompt", padded, 0, 100_000, 200_000, syntax: Syntax {
    prompt: "    >>> ",
  })

  hazard = "# Part\nProse <!-- a\n    >>> a\n    old\n\n    old\n-->\n"
  measure_update("an open comment", hazard + sections, 100_000, 1, 250_002)

  // Each of these lines could begin or end what the wildcards cover.
  long = "a;".repeat(100_000)
  measure_update(
    "long replies",
    "```\n>>> {long}b;{long}\nold\na[...]b[...]a\nold\n>>> {long}\na[...]b[...]a\n```",
    1,
    1,
    5,
  )
}

fn chain(size: Int, reply: fn(Int) -> Int) -> Text {
  List
    .filled_by(size, at => "# Part\n<!-- examples: continues -->\n    >>> a\n    {reply(at)}\n")
    .join("")
}

fn passed(count: Int) -> Counts { Counts { passed: count, failed: 0, skipped: 0 } }

fn measure_choices() {
  titles = List.filled_by(100_000, at => "Part {at}")
  parts = titles.map(title => "# {title}\n    >>> a\n    1\n").join("")
  one_passed = Counts { passed: 1, failed: 0, skipped: 99_999 }
  measure("one section", parts, one_passed, 2, sections: ["Part 50000"])
  measure("every title", parts, passed(100_000), 200_000, sections: titles)
  measure_update("an update of one section", parts, 1, 0, 2, sections: ["Part 50000"])
  measure_update("an update of every title", parts, 100_000, 0, 200_000, sections: titles)

  top = "# Top\n    >>> a\n    1\n" + chain(99_999, at => at + 2)
  measure("the top of a chain", top, one_passed, 2, sections: ["Top"])

  // The failures above it take no reruns of their own.
  end = chain(999, at => if at % 2 == 0 { at + 1 } else { 0 })
    + "# End\n<!-- examples: continues -->\n    >>> a\n    1000\n"
  measure(
    "the end of a chain",
    end,
    Counts { passed: 1, failed: 0, skipped: 999 },
    1_000_001,
    sections: ["End"],
  )
}

fn main() {
  measure(
    "separate sections",
    "# Part\n```\n>>> a\n1\n>>> b\n2\n```\n".repeat(50_000),
    passed(100_000),
    250_000,
  )
  measure(
    "a chain, run once",
    chain(100_000, at => at + 1),
    passed(100_000),
    100_000,
    reruns: false,
  )
  measure("a chain that passes", chain(1000, at => at + 1), passed(1000), 1_001_001)
  measure(
    "a chain that half fails",
    chain(1000, at => if at % 2 == 0 { at + 1 } else { 0 }),
    Counts { passed: 500, failed: 500, skipped: 0 },
    2_000_000,
  )
  measure(
    "timed failures",
    "    >>> a\n    [...]\n    >>> time\n    0 in [...] ms\n".repeat(500),
    Counts { passed: 500, failed: 500, skipped: 0 },
    2_000_000,
  )

  comments = "<!--\nExamples: none\n-->\n".repeat(100_000)
  measure("comments", "{comments}```\n{comments}>>> a\n1\n```", passed(1), 2)

  // All of this is one indented text, whose end matters to each directive and underline in it.
  note = "    <!-- examples: skip -->\n    Banner\n    ~~~\n    >>> a\n    ~~~\n".repeat(100_000)
  measure("a long note", note, Counts { passed: 0, failed: 0, skipped: 100_000 }, 0)

  long_lines = ["> ", "- ", "x`", "x<!--", "#", "1"].map(piece => piece.repeat(1_000_000))
  measure(
    "long lines",
    long_lines.join("\n") + "\n    >>> a\n    " + "[...]".repeat(1_000_000),
    passed(1),
    2,
  )

  measure_updates()
  measure_choices()
}
