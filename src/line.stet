// Lines of the document, and their indentation.

// A line of the document, counted from 1.
pub type LineNumber = Int where it >= 1

// What's left of a line, from this column on. A tab that a margin splits stays in the text.
pub data Line { number: LineNumber, text: Str, column: Int = 0, has_split_tab: Bool = false }

const tab_width = 4

pub spec fn Line.is_part_of(self, whole: Line) -> Bool {
  @number == whole.number and whole.text.bytes.contains(@text)
}

// Whether these are neighboring lines of the document, in order.
pub spec fn is_consecutive(lines: [Line]) -> Bool {
  every at, line in lines { line.number == lines[0].number + at }
}

// Whether the text is on the line of the source that has this number.
pub spec fn is_on_line(source: [Str], number: Int, text: [u8]) -> Bool {
  opaque

  1 <= number <= source.size and source[number - 1].bytes.contains(text)
}

pub proof fn part_is_on_line(source: [Str], number: Int, text: [u8], part: [u8]) {
  about is_on_line(source, number, text), text.contains(part)

  claim if is_on_line(source, number, text) and text.contains(part) {
    is_on_line(source, number, part)
  }
}

// The number of columns of whitespace that the text begins with.
pub fn Line.indent(self) -> Int { @outdented(Int.max_value()).column - @column }

// Removes up to this many columns of whitespace.
pub fn Line.outdented(self, columns: Int) -> Line {
  claim result.is_part_of(self)

  var rest = self
  while rest.column - @column < columns {
    decreases rest.text.size

    text = rest.text.strip_prefix(" ") else rest.text.strip_prefix("\t") else break
    column = (rest.column + 1).round_up(if rest.text.starts_with("\t") { tab_width } else { 1 })
    if column - @column > columns {
      return Line { ..rest, column: @column + columns, has_split_tab: true }
    }

    rest = Line { number: @number, text, column }
  }

  rest
}

// Returns what follows a mark that has only whitespace before it.
pub fn Line.after(self, mark: Str) -> Line? {
  from self

  claim if result is some(rest) { rest.is_part_of(self) }

  start = @outdented(@indent())
  Line {
    number: @number,
    text: try start.text.strip_prefix(mark),
    column: start.column + mark.size,
  }
}

// Readers see what's left of a tab as spaces.
pub fn Line.shown(self) -> Text {
  if not @has_split_tab { return @text }
  " ".repeat(@column.round_up(tab_width) - @column) + @text.trim_prefix("\t")
}
