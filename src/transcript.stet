// Splits the lines of one block into inputs and the replies under them.

import ./reply { Reply }
import ./syntax { Syntax }

// A line of the document, counted from 1.
pub type LineNumber = Int where it >= 1

pub data Line { number: LineNumber, text: Str }

pub data Exchange { line: LineNumber, input: Text, reply: Reply }

// Whether these are neighboring lines of the document, in order.
pub spec fn is_consecutive(lines: [Line]) -> Bool {
  every at, line in lines { line.number == lines[0].number + at }
}

// Whether the text is on the line of the source that has this number.
pub spec fn is_on_line(source: [Str], number: Int, text: [u8]) -> Bool {
  opaque

  1 <= number <= source.size and source[number - 1].bytes.contains(text)
}

pub proof fn part_is_on_line(source: [Str], number: Int, text: [u8], part: [u8]) {
  about is_on_line(source, number, text), text.contains(part)

  claim if is_on_line(source, number, text) and text.contains(part) {
    is_on_line(source, number, part)
  }
}

// Whatever comes before the first prompt, such as a tool's banner, belongs to no exchange.
internal fn read_exchanges(lines: [Line], syntax: Syntax) -> List<Exchange> {
  proved require is_consecutive(lines)

  claim every later in 0..result.size {
    every earlier in 0..later { result[earlier].line < result[later].line }
  }

  claim every exchange in result {
    any line in lines {
      line.number == exchange.line and line.text.bytes.contains(syntax.prompt.trim())
    }
  }

  var exchanges = List<Exchange>(), at = 0
  while at < lines.size {
    decreases lines.size - at
    invariant every exchange in exchanges {
      any before in 0..min(at, lines.size) {
        lines[before].number == exchange.line
          and lines[before].text.bytes.contains(syntax.prompt.trim())
      }
    }

    first = lines[at]
    at += 1
    var input: Text = syntax.after_prompt(first.text) else continue
    margin = indentation(first.text)

    while at < lines.size {
      more = syntax.after_continuation(without_margin(lines[at].text, margin)) else break
      input.add("\n{more}")
      at += 1
    }

    var written = ""
    while at < lines.size and syntax.after_prompt(lines[at].text) is none {
      written.add("{without_margin(lines[at].text, margin)}\n")
      at += 1
    }

    // A bare prompt only shows that the tool is waiting, as at the end of a pasted session.
    if input.is_blank() and written.is_blank() { continue }
    exchanges.push(Exchange { line: first.number, input, reply: read_reply(written, syntax) })
  }

  exchanges
}

fn read_reply(written: Str, syntax: Syntax) -> Reply {
  if syntax.after_error(written) is some(message) { return Reply.error(message).tidied() }

  Reply.output(written).tidied()
}

pub fn indentation(text: Str) -> Str { text.trim_suffix(text.trim_start()) }

// Removes as much of the margin as the line has.
pub fn without_margin(text: Str, margin: Str) -> Str {
  from text

  claim text.bytes.contains(result)

  text.trim_prefix(text.common_prefix(margin))
}
