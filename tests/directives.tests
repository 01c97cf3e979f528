// Directives that can't be obeyed. Passing over one would run an example that was to be skipped.

import doc_examples { InvalidDocument, Syntax, check }
import ./registers { Registers, check_lines, evaluate, verdicts }

const skip = "<!-- examples: skip -->"
const misplaced = "a directive goes outside the code, and isn't indented with it"

// Returns the text of the refusal, if there is one, and expects that no session started before it.
fn refusal(lines: [Str], syntax: Syntax = Syntax {}) -> Text? {
  var sessions = 0
  _ = check(lines.join("\n"), () => {
    sessions += 1
    Registers()
  }, evaluate, syntax) catch InvalidDocument(problem) {
    expect sessions == 0
    return "{problem}"
  }

  none
}

test "a skip that's indented like the example above it is refused" {
  expect refusal(["    >>> a = 1", "", "    {skip}", "    >>> a = 2"]) == "line 3: {misplaced}"
  expect verdicts(check_lines(["    >>> a = 1", "", skip, "    >>> a = 2"]))
    == [(1, "passed"), (4, "skipped")]
}

test "a skip just inside a fence is refused, unless the fence is skipped" {
  fence = "```\n{skip}\n>>> a = 1\n```"
  expect refusal([fence]) == "line 2: {misplaced}"
  expect verdicts(check_lines([skip, fence])) == [(4, "skipped")]
}
