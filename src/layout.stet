// Finds where each reply is in the manual's text, and replaces it there.

import ./block { Code }
import ./directive { refuse_directives_in_code }
import ./invalid { InvalidDocument }
import ./line { Line, LineNumber }
import ./markdown { read_blocks }
import ./syntax { Syntax }
import ./transcript { Exchange, prompt_indent, read_exchanges }

// The reply's lines have no margin, and leave out the blank ones around it. If there are none,
// `start` is the line just below the input.
pub data Layout {
  margin: Text,
  start: LineNumber,
  reply: List<Text>,
  // The whole exchange, as its block has it.
  code: Code,
}

// Replaces `size` lines of the manual, from `start` on.
pub data Splice { start: LineNumber, size: Int, lines: List<Text> }

// Returns each example's layout, by the line of its prompt.
pub fn find_layouts(markdown: Str, syntax: Syntax) -> Map<LineNumber, Layout>
    fails InvalidDocument {
  source = markdown.lines()
  var layouts = Map<LineNumber, Layout>()
  for block in read_blocks(markdown, syntax) {
    :code(code) = block else continue
    for exchange in read_exchanges(code.lines, syntax) {
      layouts[exchange.line] = layout_of(exchange, code, source[exchange.line - 1], syntax)
    }
  }

  layouts
}

// `whole` is the prompt's line with its margin.
fn layout_of(exchange: Exchange, block: Code, whole: Str, syntax: Syntax) -> Layout {
  from block

  lines = block.lines[exchange.line - block.lines[0].number..][..exchange.size]
  indent = prompt_indent(lines[0], syntax)
  below = lines[exchange.input_size..].map(line => copy line.outdented(indent).shown().trim_end())
  first = below.find_where(text => not text.is_empty()) else 0
  end = below.find_last_where(text => not text.is_empty()).map(last => last + 1) else 0
  Layout {
    margin: margin_before(lines[0].outdented(indent), whole),
    start: exchange.line + exchange.input_size + first,
    reply: copy below[first..end],
    code: Code { lines: copy lines, frame: block.frame },
  }
}

// Returns the indentation and quote marks that lead up to this part of a line.
fn margin_before(rest: Line, whole: Str) -> Text {
  var margin = ""
  for mark in whole.trim_suffix(rest.text).chars {
    margin.push_char(if mark is '>' | '\t' { mark } else { ' ' })
  }

  // The margin may end in the middle of a tab.
  width = Line { number: rest.number, text: margin.replace(">", " ") }.indent()
  margin + " ".repeat(rest.column - width)
}

// Replaces `size` of the reply's lines, from position `at` on.
pub fn Layout.splice(self, at: Int, size: Int, lines: [Text]) -> Splice {
  Splice { start: @start + at, size, lines: lines.map(line => copy "{@margin}{line}".trim_end()) }
}

// Returns what the example would be read as after these splices, or none if it would no longer be
// one example. Nothing outside the example is read.
pub fn Layout.read_back(self, splices: [Splice], syntax: Syntax) -> Exchange? {
  var lines = copy @code.lines
  for _, splice in reverse splices {
    at = splice.start - @code.lines[0].number
    below = lines.split_off(at + splice.size)
    lines.truncate(at)
    for text in splice.lines { lines.push(try @code.frame.inner(Line { number: 1, text })) }
    lines.append(below)
  }

  numbered = List.filled_by(lines.size, at => Line { ..lines[at], number: at + 1 })
  refuse_directives_in_code(numbered) catch _ { return none }
  [exchange] = read_exchanges(numbered, syntax) else return none
  exchange
}

// The splices were made for this manual. They're in its order, and don't overlap.
pub fn apply(markdown: Str, splices: [Splice]) -> Text {
  require if splices.last() is some(last) {
    last.start - 1 + last.size <= markdown.split_inclusive('\n').size
  }

  source = markdown.split_inclusive('\n')
  ending = if source.first()?.ends_with("\r\n") == true { "\r\n" } else { "\n" }
  var text = "", done = 0
  for splice in splices {
    text.add(source[done..splice.start - 1].join(""))
    for line in splice.lines {
      if not text.ends_with("\n") { text.add(ending) }
      text.add("{line}{ending}")
    }

    done = splice.start - 1 + splice.size
  }

  text.add(source[done..].join(""))
  if markdown.ends_with("\n") { return text }
  text.strip_suffix("\r\n") else text.trim_suffix("\n")
}
