// Compares what an evaluator replied with what the document says that it replies.

// What an evaluator made of one input. An error's message leaves out the document's error marker.
pub type Reply = output(Text) | error(Text)

// A reply as the document gives it. The pieces are the stretches of text around its wildcards.
pub type Expected {
  pub readonly reply: Reply,
  pieces: List<Text>,
  // The spaces that tidying takes off an error's message, if wildcards at its start are empty.
  lead: Text,
}

const blanks = ascii_set(" \t")

pub fn Reply.content(self) -> Str {
  claim self == :output(result) or self == :error(result)

  match self {
    :output(text) | :error(text) => text
  }
}

// Drops the whitespace that a reader of the document can't see.
pub fn Reply.tidied(self) -> Reply {
  claim (result is :error(_)) == (self is :error(_))

  match self {
    :output(text) => :output(tidy(text))
    :error(message) => :error(tidy(message.trim_start()))
  }
}

fn tidy(text: Str) -> Text {
  // `lines` would also drop a byte order mark.
  text.split('\n').map(line => line.trim_end()).join("\n").trim_chars("\n")
}

pub fn Expected.new(written: Reply, wildcard: Str) -> Expected {
  require not wildcard.is_blank()

  claim result.reply == written.tidied()

  // With no wildcard in it, there's only one reply that it accepts.
  claim if not result.reply.content().bytes.contains(wildcard.trim_end()) {
    every actual: Reply { result.accepts(actual) == (actual == result.reply) }
  }

  reply = written.tidied()
  pieces = pieces_around(reply.content(), wildcard)
  if reply is :output(_) or pieces.size == 1 { return Expected { reply, pieces, lead: "" } }
  shortest = pieces.join("")
  Expected { reply, pieces, lead: shortest.trim_suffix(shortest.trim_start_chars(blanks)) }
}

fn pieces_around(text: Str, wildcard: Str) -> List<Text> {
  // Tidying took any trailing space off a wildcard that's alone on its line.
  alone = wildcard.trim_end()
  if not text.contains(alone) { return [copy text] }
  pattern = text.split('\n').map(line => if line == alone { wildcard } else { line }).join("\n")
  pattern.split_text(wildcard).map(piece => copy piece)
}

internal fn Expected.has_wildcard(self) -> Bool { @pieces.size > 1 }

internal fn Expected.wildcard_count(self) -> Int { @pieces.size - 1 }

// Neither spaces nor an error's marker count as text before a wildcard.
internal fn Expected.begins_with_wildcard(self) -> Bool {
  @has_wildcard() and @pieces[0].is_blank()
}

internal fn Expected.ends_with_wildcard(self) -> Bool {
  @has_wildcard() and @pieces[@pieces.size - 1].is_blank()
}

// Whether the line begins with what comes before the first wildcard.
internal fn Expected.may_begin_with(self, line: Str) -> Bool {
  find_end(@pieces[0], line, 0, 0) is not none
}

// Returns each number of lines that the reply could be cut to, and be accepted through wildcards.
internal fn Expected.accepted_lengths(self, actual: Reply) -> List<Int> {
  if not @has_wildcard() or (@reply is :error(_)) != (actual is :error(_)) { return [] }
  text = @lead + actual.content()
  start = find_last_wildcard(@pieces, text) else return []
  last = @pieces[@pieces.size - 1]
  var lengths = List<Int>(), end = -1
  for at, line in text.split('\n').list() {
    end += 1 + line.size
    if start + last.size <= end and text.bytes[..end].ends_with(last) { lengths.push(at + 1) }
  }

  lengths
}

// The actual reply has to have been tidied.
pub fn Expected.accepts(self, actual: Reply) -> Bool {
  claim result
    == ((@reply is :error(_)) == (actual is :error(_))
      and fits(@pieces, @lead.bytes + actual.content().bytes))

  (@reply is :error(_)) == (actual is :error(_))
    and matches(@pieces, @lead.bytes + actual.content().bytes)
}

// Whether the text is the pieces in order, with anything between them and nothing around them.
spec fn fits(pieces: [Text], text: [u8]) -> Bool {
  if pieces.size == 0 { return false }
  if pieces.size == 1 { return text == pieces[0].bytes }
  any end in 0..text.size + 1 {
    is_piece(pieces[0], text, 0, end) and rest_fits(pieces, 1, text, end)
  }
}

// The same for the pieces from `next` on, after a wildcard that begins at `start`.
spec fn rest_fits(pieces: [Text], next: Int, text: [u8], start: Int) -> Bool {
  decreases pieces.size - next

  if next < 0 or next >= pieces.size { return false }
  piece = pieces[next]
  if next == pieces.size - 1 {
    return start + piece.size <= text.size and text.ends_with(piece.bytes)
  }

  any at in start..text.size + 1, end in at..text.size + 1 {
    is_piece(piece, text, at, end) and rest_fits(pieces, next + 1, text, end)
  }
}

// Whether this part of the text is the piece. At the end of a line, tidying took its last spaces.
spec fn is_piece(piece: Text, text: [u8], at: Int, end: Int) -> Bool {
  0 <= at <= end <= text.size
    and (text[at..end] == piece.bytes
      or (text[at..end] == piece.bytes.trim_end_chars(blanks)
        and (end == text.size or text[end] == '\n')))
}

fn matches(pieces: [Text], text: [u8]) -> Bool {
  claim result == fits(pieces, text)

  if pieces.is_empty() { return false }
  if pieces.size == 1 { return text == pieces[0].bytes }

  start = find_last_wildcard(pieces, text) else return false
  last = pieces[pieces.size - 1].bytes
  start + last.size <= text.size and text.ends_with(last)
}

// Returns the first place where the last wildcard can begin. Taking each piece at its first place
// leaves the most room for the rest, so nothing backtracks.
fn find_last_wildcard(pieces: [Text], text: [u8]) -> Size? {
  require pieces.size > 1

  claim fits(pieces, text)
    == (result is some(start) and rest_fits(pieces, pieces.size - 1, text, start))

  var start = try find_end(pieces[0], text, 0, 0)
  for next in 1..pieces.size - 1 {
    invariant fits(pieces, text) == rest_fits(pieces, next, text, start)

    start = try find_end(pieces[next], text, start, text.size)
  }

  start
}

// Returns the first place where the piece can end, if it begins within these bounds.
fn find_end(piece: Text, text: [u8], earliest: Size, latest: Size) -> Size? {
  claim if result is some(end) {
    any at in earliest..latest + 1 { is_piece(piece, text, at, end) }
  }

  claim every at in earliest..latest + 1, end in at..text.size + 1 {
    if is_piece(piece, text, at, end) { result is some(first) and first <= end }
  }

  bare = piece.bytes.trim_end_chars(blanks)
  for end in earliest..text.size + 1 {
    if earliest <= end - piece.size <= latest and text[end - piece.size..end] == piece.bytes {
      return end
    }

    is_line_end = end == text.size or text[end] == '\n'
    if is_line_end
        and earliest <= end - bare.size <= latest
        and text[end - bare.size..end] == bare {
      return end
    }
  }

  none
}
