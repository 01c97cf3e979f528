// Words an example's new reply, around any wildcards that its old one had.

import ./layout { Layout, Splice }
import ./reply { Expected, Reply }
import ./syntax { Syntax }
import ./transcript { read_reply }

// What to change in the manual, and what the example is then meant to expect.
pub data Draft { splices: List<Splice>, expected: Expected }

// The reply has to have been tidied. Returns none if the old one's wildcards can't be kept.
pub fn draft_reply(before: Expected, layout: Layout, reply: Reply, syntax: Syntax) -> Draft? {
  if before.has_wildcard() { return keep_wildcards(before, layout, reply, syntax) }
  lines: List<Text> = if reply == :output("") { [] } else { written_lines(reply, syntax) }
  Draft {
    splices: [layout.splice(0, layout.reply.size, lines)],
    expected: Expected(reply, syntax.wildcard),
  }
}

fn written_lines(reply: Reply, syntax: Syntax) -> List<Text> {
  match reply {
    :output(output) => lines_of(output)
    :error(message) => lines_of("{syntax.error.trim_end()} {message}")
  }
}

fn lines_of(text: Str) -> List<Text> { text.split('\n').map(line => copy line) }

fn keep_wildcards(before: Expected, layout: Layout, reply: Reply, syntax: Syntax) -> Draft? {
  (old_above, old_below) = count_plain_lines(before, layout, syntax)
  old_end = layout.reply.size - old_below
  kept = layout.reply[old_above..old_end].join("\n")

  // The error marker only counts at the top of a reply.
  at_top = Expected(read_reply(kept, syntax), syntax.wildcard)
  lower = Expected(:output(kept), syntax.wildcard)

  // A wildcard that had text above or below it has to have some still.
  may_be_top = old_above == 0 or not at_top.begins_with_wildcard()
  least_below = if old_below > 0 and lower.ends_with_wildcard() { 1 } else { 0 }

  lines = lines_of(reply.content())
  var starts = starts_below_top(lower, lines, least_below)
  if may_be_top and not counts_below(at_top, reply, least_below).is_empty() { starts.push(0) }
  above = try nearest(starts, old_above)

  (middle, rest) = if above == 0 { (at_top, reply) } else { (lower, output_of(lines[above..])) }
  belows = counts_below(middle, rest, least_below)
  end = lines.size - (nearest(belows, old_below) else panic("that start had some end"))

  meant = [copy lines[..above], lines_of(middle.reply.content()), copy lines[end..]].join([])
  content = meant.join("\n")
  Draft {
    splices: [
      layout.splice(0, old_above, written_lines(reply, syntax)[..above]),
      layout.splice(old_end, old_below, lines[end..]),
    ],
    expected: Expected(
      if reply is :error(_) { :error(content) } else { :output(content) },
      syntax.wildcard,
    ),
  }
}

// Returns how many of the old reply's lines are above its first wildcard, and below its last.
fn count_plain_lines(before: Expected, layout: Layout, syntax: Syntax) -> (Int, Int) {
  // The content leaves out the error marker, which may have had a line of its own.
  is_wild = lines_of(before.reply.content())
    .map(line => Expected(:output(line), syntax.wildcard).has_wildcard())
  first = is_wild.find(true) else panic("it has a wildcard")
  last = is_wild.find_last_where(wild => wild) else panic("it has a wildcard")
  (layout.reply.size - is_wild.size + first, is_wild.size - 1 - last)
}

// Returns the position of each line but the first where a match for the kept lines can begin.
fn starts_below_top(kept: Expected, lines: [Text], least_below: Int) -> List<Int> {
  var starts = List<Int>()
  for at in 1..lines.size {
    if kept.may_begin_with(lines[at]) { starts.push(at) }
  }

  // If one of these leaves room for the rest, so does every earlier one.
  starts.truncate(
    starts.partition_point(
      at => not counts_below(kept, output_of(lines[at..]), least_below).is_empty()
    )
  )
  starts
}

// Returns each number of lines, from `least` up, that a match at the reply's top can leave below
// it.
fn counts_below(kept: Expected, reply: Reply, least: Int) -> List<Int> {
  size = reply.content().count("\n") + 1
  kept.accepted_lengths(reply).map(length => size - length).filter(count => count >= least)
}

fn output_of(lines: [Text]) -> Reply { :output(lines.join("\n")) }

// Fewer lines win a tie.
fn nearest(counts: [Int], old_count: Int) -> Int? {
  counts.min_by(count => ((count - old_count).abs(), count))
}
