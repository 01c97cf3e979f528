// Finds where each reply is in the manual's text, and replaces it there.

import ./invalid { InvalidDocument }
import ./line { Line, LineNumber }
import ./markdown { read_blocks }
import ./syntax { Syntax }
import ./transcript { Exchange, prompt_indent, read_exchanges }

// The reply's lines have no margin, and leave out the blank ones around it. If there are none,
// `start` is the line just below the input.
pub data Layout { margin: Text, start: LineNumber, reply: List<Text> }

// Replaces `size` lines of the manual, from `start` on.
pub data Splice { start: LineNumber, size: Int, lines: List<Text> }

// Returns each example's layout, by the line of its prompt.
pub fn find_layouts(markdown: Str, syntax: Syntax) -> Map<LineNumber, Layout>
    fails InvalidDocument {
  source = markdown.lines()
  var layouts = Map<LineNumber, Layout>()
  for block in read_blocks(markdown, syntax) {
    :code(code) = block else continue
    for exchange in read_exchanges(code, syntax) {
      lines = code[exchange.line - code[0].number..][..exchange.size]
      layouts[exchange.line] = layout_of(exchange, lines, source[exchange.line - 1], syntax)
    }
  }

  layouts
}

// The lines are the exchange's own, and `whole` is the first of them with its margin.
fn layout_of(exchange: Exchange, lines: [Line], whole: Str, syntax: Syntax) -> Layout {
  indent = prompt_indent(lines[0], syntax)
  below = lines[exchange.input_size..].map(line => copy line.outdented(indent).shown().trim_end())
  first = below.find_where(text => not text.is_empty()) else 0
  end = below.find_last_where(text => not text.is_empty()).map(last => last + 1) else 0
  Layout {
    margin: margin_before(lines[0].outdented(indent), whole),
    start: exchange.line + exchange.input_size + first,
    reply: copy below[first..end],
  }
}

// Returns the indentation and quote marks that lead up to this part of a line.
fn margin_before(rest: Line, whole: Str) -> Text {
  var margin = ""
  for mark in whole.trim_suffix(rest.text).chars {
    margin.push_char(if mark is '>' | '\t' { mark } else { ' ' })
  }

  // The margin may end in the middle of a tab.
  width = Line { number: rest.number, text: margin.replace(">", " ") }.indent()
  margin + " ".repeat(rest.column - width)
}

// Replaces `size` of the reply's lines, from position `at` on.
pub fn Layout.splice(self, at: Int, size: Int, lines: [Text]) -> Splice {
  Splice { start: @start + at, size, lines: lines.map(line => copy "{@margin}{line}".trim_end()) }
}

// The splices are in the manual's order, and don't overlap.
pub fn apply(markdown: Str, splices: [Splice]) -> Text {
  source = markdown.split_inclusive('\n')
  ending = if source.first()?.ends_with("\r\n") == true { "\r\n" } else { "\n" }
  var text = "", done = 0
  for splice in splices {
    text.add(source[done..splice.start - 1].join(""))
    for line in splice.lines {
      if not text.ends_with("\n") { text.add(ending) }
      text.add("{line}{ending}")
    }

    done = splice.start - 1 + splice.size
  }

  text.add(source[done..].join(""))
  if markdown.ends_with("\n") { return text }
  text.strip_suffix("\r\n") else text.trim_suffix("\n")
}
