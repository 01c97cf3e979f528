// Mistyped directives. Passing over one would run an example that was to be skipped.

import doc_examples { Syntax }
import ../helpers { skip, verdicts, with_margin }
import ../shell { check_lines }
import ./summaries { refusal }

const misspelled = "a directive is spelled '<!-- examples: skip -->', "
  + "'<!-- examples: continues -->' or '<!-- examples: setup'"

test "a mistyped directive is refused" {
  comment = each(
    "<!-- Examples: skip -->",
    "<!--- examples: skip --->",
    "<!-- example: skip -->",
    "<!-- EXAMPLES : Continues -->",
  )
  expect refusal([comment, "    >>> set a 1"]) == "line 1: {misspelled}"
}

test "a comment that only talks about examples is ordinary" {
  comment = each(
    "<!-- Examples: these need work -->",
    "<!-- Example setup for a laptop -->",
    "<!-- Example: skipping rows -->",
  )
  expect verdicts(check_lines([comment, "    >>> set a 1"])) == [(2, "passed")]
}

test "every spelling that's near a directive's is refused" {
  opening = each("<!--", "<!-- ", "<!---", "<!-----\t")
  label = each("example", "examples", "Example", "eXAMPLES") + each(":", " :  ")
  word = each("skip", "SKIP", "Setup", "continues")
  comment = "{opening}{label}{word}{each("-->", " a --->", ", slow -->", "—slow -->")}"
  is_directive = comment.starts_with("<!--examples:") or comment.starts_with("<!-- examples:")
  if not is_directive {
    expect refusal([comment, "    >>> set a 1"]) == "line 1: {misspelled}"
  }
}

test "a directive whose own word is mistyped is refused as unknown" {
  expect refusal(["<!-- examples: {each("SKIP", "Setup", "skip,")} -->", "    >>> set a 1"])
    == "line 1: a directive has to be 'setup', 'skip' or 'continues'"
}

test "a comment that lacks a part of a directive, or has more between them, is ordinary" {
  text = each(
    "Examples skip",
    "Examples:",
    "Examples:: skip",
    "Examples: don't skip",
    "Examples: continue",
    "Examples: skip{each("s", "2", "_rows", "é")}",
    "Exampless: skip",
    "Exampl: skip",
    "My examples: skip",
    "-->Examples: skip",
  )
  expect verdicts(check_lines(["<!-- {text} -->", "    >>> set a 1"])) == [(2, "passed")]
}

// Each @ is a place for a comment, and each manual is fine without one.
const places: List<Text> = [
  "@\n    >>> a",
  "    @\n    >>> a",
  "- @\n\n```\n>>> a\n```",
  "> @\n\n    >>> a",
  "Prose. @",
  "Prose\nthat wraps. @",
  "# A @",
  "<!-- a --> @",
  "@ Prose.",
  "`@`",
  "\\@",
  "    >>> a\n    @",
  "    >>> a\n    [...]@",
  "```\n@\n>>> a\n```",
  "```\n@\n```",
  "{skip}\n```\n@\n>>> a\n```",
  "<!-- a\n@\nb -->",
  "<!-- a @ -->",
  "<!-- a\n@ <!-- b -->",
  "Prose <!-- a\nb @ -->",
  "<!-- examples: setup\n>>> a\n@\n-->",
]

test "a mistyped directive is refused just where a directive is noticed" {
  place = each(places)
  syntax = each(Syntax {}, Syntax { language: "sql" })
  expect refusal([place.replace("@", "")], syntax) is none

  is_noticed = refusal([place.replace("@", "<!-- examples: nonsense -->")], syntax) is not none
  found =
    refusal([place.replace("@", each("<!-- Example: skip -->", "<!---examples:setup-->"))], syntax)
  line = place.cut('@').0.count("\n") + 1
  expect found == if is_noticed { some("line {line}: {misspelled}") } else { none }
}

test "a mistyped directive may be wrapped, or left open" {
  comment =
    each("<!--\nExamples: skip\n-->", "<!---\n\nexamples:\nskip", "<!-- Example: setup\n>>> a")
  manual = each(
    "\n{comment}",
    with_margin("> ", ["", comment, "-->"]),
    "```\n{comment}\n>>> a\n```",
    with_margin("    ", [">>> a", comment]),
  )
  expect refusal([manual]) == "line 2: {misspelled}"
}
