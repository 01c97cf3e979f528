// Splits the lines of one block into inputs and the replies under them.

import ./reply { Reply }
import ./syntax { Syntax }

// A line of the document, counted from 1.
pub type LineNumber = Int where it >= 1

// What's left of a line, from this column on. If a margin ends within a tab, the text keeps the
// tab.
pub data Line { number: LineNumber, text: Str, column: Int = 0, has_split_tab: Bool = false }

const tab_width = 4

pub spec fn Line.is_part_of(self, whole: Line) -> Bool {
  @number == whole.number and whole.text.bytes.contains(@text)
}

pub data Exchange { line: LineNumber, input: Text, reply: Reply }

// Whether these are neighboring lines of the document, in order.
pub spec fn is_consecutive(lines: [Line]) -> Bool {
  every at, line in lines { line.number == lines[0].number + at }
}

// Whether the text is on the line of the source that has this number.
pub spec fn is_on_line(source: [Str], number: Int, text: [u8]) -> Bool {
  opaque

  1 <= number <= source.size and source[number - 1].bytes.contains(text)
}

pub proof fn part_is_on_line(source: [Str], number: Int, text: [u8], part: [u8]) {
  about is_on_line(source, number, text), text.contains(part)

  claim if is_on_line(source, number, text) and text.contains(part) {
    is_on_line(source, number, part)
  }
}

// Whatever comes before the first prompt, such as a tool's banner, belongs to no exchange.
internal fn read_exchanges(lines: [Line], syntax: Syntax) -> List<Exchange> {
  proved require is_consecutive(lines)

  claim every later in 0..result.size {
    every earlier in 0..later { result[earlier].line < result[later].line }
  }

  claim every exchange in result {
    any line in lines {
      line.number == exchange.line and line.text.bytes.contains(syntax.prompt.trim())
    }
  }

  var exchanges = List<Exchange>(), at = 0
  while at < lines.size {
    decreases lines.size - at
    invariant every exchange in exchanges {
      any before in 0..min(at, lines.size) {
        lines[before].number == exchange.line
          and lines[before].text.bytes.contains(syntax.prompt.trim())
      }
    }

    first = lines[at]
    at += 1
    var input: Text = syntax.after_prompt(first.text) else continue
    margin = first.prompt_indent(syntax)

    while at < lines.size {
      shown = lines[at].outdented(margin).shown()
      more = syntax.after_continuation(shown) else break
      input.add("\n{more}")
      at += 1
    }

    var written = ""
    while at < lines.size and syntax.after_prompt(lines[at].text) is none {
      written.add("{lines[at].outdented(margin).shown()}\n")
      at += 1
    }

    // A bare prompt only shows that the tool is waiting, as at the end of a pasted session.
    if input.is_blank() and written.is_blank() { continue }
    exchanges.push(Exchange { line: first.number, input, reply: read_reply(written, syntax) })
  }

  exchanges
}

fn read_reply(written: Str, syntax: Syntax) -> Reply {
  if syntax.after_error(written) is some(message) { return Reply.error(message).tidied() }

  Reply.output(written).tidied()
}

// The number of columns of whitespace that the text begins with.
pub fn Line.indent(self) -> Int { @outdented(Int.max_value()).column - @column }

// The same for a line with a prompt, whose own spaces don't count.
pub fn Line.prompt_indent(self, syntax: Syntax) -> Int {
  max(0, @indent() - Line { number: @number, text: syntax.prompt }.indent())
}

// Removes up to this many columns of whitespace.
pub fn Line.outdented(self, columns: Int) -> Line {
  claim result.is_part_of(self)

  var rest = self
  while rest.column - @column < columns {
    decreases rest.text.size

    text = rest.text.strip_prefix(" ") else rest.text.strip_prefix("\t") else break
    column = (rest.column + 1).round_up(if rest.text.starts_with("\t") { tab_width } else { 1 })
    if column - @column > columns {
      return Line { ..rest, column: @column + columns, has_split_tab: true }
    }

    rest = Line { number: @number, text, column }
  }

  rest
}

// Returns what follows a mark that has only whitespace before it.
pub fn Line.after(self, mark: Str) -> Line? {
  from self

  claim if result is some(rest) { rest.is_part_of(self) }

  start = @outdented(@indent())
  Line {
    number: @number,
    text: try start.text.strip_prefix(mark),
    column: start.column + mark.size,
  }
}

// Readers see what's left of a tab as spaces.
fn Line.shown(self) -> Text {
  if not @has_split_tab { return @text }
  " ".repeat(@column.round_up(tab_width) - @column) + @text.trim_prefix("\t")
}
