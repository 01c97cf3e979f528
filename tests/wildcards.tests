// Updates of replies that have wildcards.

import doc_examples { Reply, Syntax, check, update }
import ./helpers { decisions, manual }
import ./shell { updated }

// Returns the new reply, or none if the example is left for its wildcards.
fn reworded(input: Str, reply: Str) -> Text? {
  result = updated(manual(">>> {input} / {reply}"), only: [1])
  if decisions(result) == [(1, :left(:wildcard))] { return none }
  expect decisions(result) == [(1, :updated)]
  result.text.lines()[1..].map(line => line.trim_prefix("    ")).join(" / ")
}

test reworded {
  `echo A\nb\nc\nz`, "a / [...] / z"          => "A / [...] / z"
  `echo x\ny\ntook 5 ms`, "w / took [...] ms" => "x / y / took [...] ms"
  `echo 1\nb\n2\nZ`, "[...] / b / [...] / z"  => "[...] / b / [...] / Z"
  `echo 1\nB\n2`, "[...] / b / [...]"         => none
  `echo `, "a / [...]"                        => none
  // Fewer lines win a tie, and the lines above are settled first.
  `echo k1\nb\nk2`, "a / k[...]"              => "k[...]"
  `echo 1k\nb\n2k`, "[...]k / z"              => "[...]k"
  `echo x\ny`, "a / [...]y / z"               => "x / [...]y"
  // Text stays at each end that had some, and neither spaces nor the error marker are text.
  `echo x\ny`, "a / [...] / z"                => none
  `echo   x`, "a /   [...]"                   => none
  `echo at 5`, "at [...] / z"                 => none
  `fail x`, "a / error: [...]"                => none
  `echo x`, "error: / [...]"                  => none
  // The error marker stays on the first line.
  `fail A\nat 5`, "error: a / at [...]"       => "error: A / at [...]"
  `fail at 5.\nZ`, "error: at [...]. / z"     => "error: at [...]. / Z"
  `fail A\nerror: at 5`, "error: at [...]"    => "error: A / error: at [...]"
  `fail A\nat 5`, "error: at [...]"           => none
  `fail at 5`, "error: a / at [...]"          => none
  `fail A\nat 5`, "error: / a / at [...]"     => "error: A / at [...]"
  `fail A\nat 5`, "at [...]"                  => "error: A / at [...]"
  `fail a`, "[...]"                           => none
  `echo at 5`, "error: a / at [...]"          => "at [...]"
  `echo at 5`, "error: at [...]"              => none
}

test "an example is left if all of its text would go from above or below its wildcard" {
  input = each("echo no rows", "set a 1", `echo Rows:\n0 rows`)
  text = manual(">>> {input} / Rows: / [...] / 3 rows")
  result = updated(text, only: each<List<Int>?>(none, [1]))
  expect result.text == text and decisions(result) == [(1, :left(:wildcard))]
}

test "the lines around the wildcards are chosen so that some text stays at each end" {
  expect reworded(`echo Rows:\nx\n1 row`, "Rows: / ---- / [...] / 3 rows")
    == "Rows: / [...] / 1 row"
  expect reworded("echo took 5 ms", "Done / took [...] ms / Bye") == "took [...] ms"
  expect reworded(`echo New:\nx`, "Old: / [...]") == "New: / [...]"
}

test "a wildcard's own line is never changed" {
  text = manual(">>> set a 2 / >>> time a / 1 in [...] ms")
  expect decisions(updated(text)) == [(2, :left(:wildcard))] and updated(text).text == text
}

test "the lines that stay keep their bytes" {
  (input, kept) = ("    >>> echo A\\n1\\nb\\n2\\nZ\n", "\t[...]  \r\n\tb\t\n    [...] \r\n")
  expect updated("{input}    a\n{kept}    z").text == "{input}    A\n{kept}    Z"
}

test "a timed reply is updated if its wildcards cover the timing" {
  (covered, uncovered) = (`>>> echo new\nin $calls ms`, `>>> echo in $calls ms\nnew`)
  text = manual("{covered} / old / in [...] ms / {uncovered} / old / [...]")
  result = updated(text, only: [1, 4])
  expect decisions(result) == [(1, :updated), (4, :left(:unsteady))]
}

test "a new line that looks like a wildcard is unwritable, unless an old wildcard covers it" {
  expect decisions(updated(manual(`>>> echo [...]\nb / a / [...]`))) == [(1, :left(:unwritable))]
  expect reworded(`echo A\n[...]`, "a / [...]") == "A / [...]"
}

test "a wildcard in the error marker isn't one" {
  text = manual(`>>> fail A\nb / *** a / *`)
  expect updated(text, Syntax { error: "***", wildcard: "*" }).text == text.replace("* a", "* A")
}

fn every_reply(lines: [Text], longest: Int) -> List<List<Text>> {
  var replies: List<List<Text>> = [[]]
  for _ in 0..longest {
    replies = replies.flat_map(reply => lines.map(line => reply + [line].list()))
    replies.push([])
  }

  replies.filter(reply => not reply.is_empty() and reply[0] != "" and reply[reply.size - 1] != "")
}

fn fenced(reply: [Text]) -> Text { "```\n>>> a\n{reply.join("\n")}\n```" }

fn gains_wild_end(before: [Text], after: [Text]) -> Bool {
  (was, now) = (before.join("\n"), after.join("\n"))
  (was_content, content) = (was.trim_prefix("error:").trim(), now.trim_prefix("error:").trim())
  (content.starts_with("[...]") and not was_content.starts_with("[...]"))
    or (content.ends_with("[...]") and not was_content.ends_with("[...]"))
}

// Tries each number of lines above and below, in the order that they're preferred.
fn reword_slowly(before: [Text], written: [Text], reply: Reply) -> Text? {
  old_above = try before.find_where(line => line.contains("[...]"))
  old_below = try before.reversed().find_where(line => line.contains("[...]"))
  kept = copy before[old_above..before.size - old_below]
  counts = List.filled_by(written.size + 1, count => count)
  for above in counts.sorted_by(count => (count - old_above).abs()) {
    for below in counts.sorted_by(count => (count - old_below).abs()) {
      lines = [copy written[..above], kept, copy written.last_items(below)].join([])
      if gains_wild_end(before, lines) { continue }
      text = fenced(lines)
      if check(text, () => 0, (edit _, _) => reply, reruns: false).is_ok() { return text }
    }
  }

  none
}

test "every short reply is reworded as it is by trying each choice" {
  kept = each<List<Text>>(
    ["[...]"],
    ["a[...]"],
    ["[...]b"],
    ["a [...]"],
    ["[...] b"],
    ["a[...]", "[...]a"],
    ["[...]", "", "b[...]"],
    [" [...]"],
    ["error: [...] b"],
    ["error: a[...]"],
  )
  (above, below) = (each(0..3), each(0..3))
  before = List.filled(above, copy "old") + kept + List.filled(below, copy "old")
  is_error = each(false, true)
  for lines in every_reply(["a", "b", "a b", ""], 3) + every_reply(["a", "error: a"], 4) {
    if not is_error and lines[0].starts_with("error:") { continue }
    reply: Reply = if is_error { :error(lines.join("\n")) } else { :output(lines.join("\n")) }
    var written = copy lines
    if is_error { written[0] = "error: {lines[0]}" }

    result = update(fenced(before), () => 0, (edit _, _) => reply, only: [2])
    if result.changes.is_empty() { continue }
    slowly = reword_slowly(before, written, reply)
    expect result.text == (slowly else fenced(before))
    expect decisions(result) == [(2, if slowly is none { :left(:wildcard) } else { :updated })]
  }
}

test "the lines around a wildcard keep the margin of a list in a quote, and their CR LF" {
  text =
    ["> - ```", `>   >>> echo A\nx\nZ`, ">   a", ">   [...]", ">   z", ">   ```", ""].join("\r\n")
  expect updated(text).text == text.replace("   a", "   A").replace("   z", "   Z")
}
