// Words an example's new reply, around any wildcards that its old one had.

import ./layout { Layout, Splice }
import ./reply { Expected, Reply }
import ./syntax { Syntax }
import ./transcript { read_reply }

// What to change in the manual, and what the example is then meant to expect.
pub data Draft { splices: List<Splice>, expected: Expected }

// The reply has to have been tidied. Returns none if the old one's wildcards can't be kept.
pub fn draft_reply(before: Expected, layout: Layout, reply: Reply, syntax: Syntax) -> Draft? {
  if before.has_wildcard() { return keep_wildcards(before, layout, reply, syntax) }
  lines: List<Text> = if reply == :output("") { [] } else { written_lines(reply, syntax) }
  Draft {
    splices: [layout.splice(0, layout.reply.size, lines)],
    expected: Expected(reply, syntax.wildcard),
  }
}

fn written_lines(reply: Reply, syntax: Syntax) -> List<Text> {
  match reply {
    :output(output) => lines_of(output)
    :error(message) => lines_of("{syntax.error.trim_end()} {message}")
  }
}

fn lines_of(text: Str) -> List<Text> { text.split('\n').map(line => copy line) }

// The old reply's lines from the first that has a wildcard to the last, which stay as they are.
data Kept {
  // How many lines were above and below them.
  old_above: Int,
  old_below: Int,
  // What they expect at the top of a reply, and further down, where an error marker is only text.
  at_top: Expected,
  lower: Expected,
}

// Puts some of the new reply's first lines above the kept ones, and some of its last below them.
fn keep_wildcards(before: Expected, layout: Layout, reply: Reply, syntax: Syntax) -> Draft? {
  kept = find_kept(before, layout, syntax)
  lines = lines_of(reply.content())
  above = try nearest(kept.counts_above(reply, lines), kept.old_above)
  below = nearest(kept.counts_below(reply, lines, above), kept.old_below)
    else panic("that count above had one below")

  end = lines.size - below
  middle = lines_of(kept.expected_under(above).reply.content())
  content = [copy lines[..above], middle, copy lines[end..]].join([]).join("\n")
  Draft {
    splices: [
      layout.splice(0, kept.old_above, written_lines(reply, syntax)[..above]),
      layout.splice(layout.reply.size - kept.old_below, kept.old_below, lines[end..]),
    ],
    expected: Expected(
      if reply is :error(_) { :error(content) } else { :output(content) },
      syntax.wildcard,
    ),
  }
}

fn find_kept(before: Expected, layout: Layout, syntax: Syntax) -> Kept {
  // The content leaves out the error marker, which may have had a line of its own.
  is_wild = lines_of(before.reply.content())
    .map(line => Expected(:output(line), syntax.wildcard).has_wildcard())
  first = is_wild.find(true) else panic("it has a wildcard")
  last = is_wild.find_last_where(wild => wild) else panic("it has a wildcard")
  old_above = layout.reply.size - is_wild.size + first
  old_below = is_wild.size - 1 - last

  text = layout.reply[old_above..layout.reply.size - old_below].join("\n")
  Kept {
    old_above,
    old_below,
    at_top: Expected(read_reply(text, syntax), syntax.wildcard),
    lower: Expected(:output(text), syntax.wildcard),
  }
}

// A wildcard that had text above or below it has to have some still. Otherwise, one update could
// leave an example that accepts anything.
fn Kept.may_begin_reply(self) -> Bool { @old_above == 0 or not @at_top.begins_with_wildcard() }

fn Kept.may_end_reply(self) -> Bool { @old_below == 0 or not @lower.ends_with_wildcard() }

fn Kept.expected_under(self, above: Int) -> read Expected {
  if above == 0 { @at_top } else { @lower }
}

// Returns each number of the reply's lines that can go above the kept ones.
fn Kept.counts_above(self, reply: Reply, lines: [Text]) -> List<Int> {
  var counts = List<Int>()
  for above in 1..lines.size {
    if @lower.may_begin_with(lines[above]) { counts.push(above) }
  }

  // If one of these leaves room for the rest, so does every smaller one.
  counts.truncate(
    counts.partition_point(above => not @counts_below(reply, lines, above).is_empty())
  )
  if not @counts_below(reply, lines, 0).is_empty() { counts.push(0) }
  counts
}

// Returns each number of the reply's lines that can go below the kept ones, if this many go above.
fn Kept.counts_below(self, reply: Reply, lines: [Text], above: Int) -> List<Int> {
  if above == 0 and not @may_begin_reply() { return [] }
  lengths = if above == 0 {
    @at_top.accepted_lengths(reply)
  } else {
    @lower.accepted_lengths(:output(lines[above..].join("\n")))
  }

  lengths.map(length => lines.size - above - length).filter(below => below > 0 or @may_end_reply())
}

// Fewer lines win a tie.
fn nearest(counts: [Int], old_count: Int) -> Int? {
  counts.min_by(count => ((count - old_count).abs(), count))
}
