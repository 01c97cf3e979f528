// Splits the lines of one block into inputs and the replies under them.

import ./line { Line, LineNumber, is_consecutive }
import ./reply { Reply }
import ./syntax { Syntax }

// `size` counts all of its lines, up to the next prompt or the end of the block.
pub data Exchange { line: LineNumber, input: Text, reply: Reply, input_size: Int, size: Int }

// Whatever comes before the first prompt, such as a tool's banner, belongs to no exchange.
internal fn read_exchanges(lines: [Line], syntax: Syntax) -> List<Exchange> {
  proved require is_consecutive(lines)

  claim every later in 0..result.size {
    every earlier in 0..later { result[earlier].line < result[later].line }
  }

  claim every exchange in result {
    any line in lines {
      line.number == exchange.line and line.text.bytes.contains(syntax.prompt.trim())
    }
  }

  var exchanges = List<Exchange>(), at = 0
  while at < lines.size {
    decreases lines.size - at
    invariant every exchange in exchanges {
      any before in 0..min(at, lines.size) {
        lines[before].number == exchange.line
          and lines[before].text.bytes.contains(syntax.prompt.trim())
      }
    }

    start = at
    first = lines[at]
    at += 1
    var input: Text = syntax.after_prompt(first.text) else continue
    margin = prompt_indent(first, syntax)

    while at < lines.size {
      shown = lines[at].outdented(margin).shown()
      more = syntax.after_continuation(shown) else break
      input.add("\n{more}")
      at += 1
    }

    input_size = at - start
    var written = ""
    while at < lines.size and syntax.after_prompt(lines[at].text) is none {
      written.add("{lines[at].outdented(margin).shown()}\n")
      at += 1
    }

    // A bare prompt only shows that the tool is waiting, as at the end of a pasted session.
    if input.is_blank() and written.is_blank() { continue }
    reply = read_reply(written, syntax)
    exchanges.push(Exchange { line: first.number, input, reply, input_size, size: at - start })
  }

  exchanges
}

pub fn has_prompt(lines: [Line], syntax: Syntax) -> Bool {
  lines.any(line => syntax.after_prompt(line.text) is not none)
}

pub fn read_reply(written: Str, syntax: Syntax) -> Reply {
  if syntax.after_error(written) is some(message) { return Reply.error(message).tidied() }

  Reply.output(written).tidied()
}

// A prompt's own leading spaces aren't part of its line's indentation.
pub fn prompt_indent(line: Line, syntax: Syntax) -> Int {
  max(0, line.indent() - Line { number: line.number, text: syntax.prompt }.indent())
}
