// Reads code that has no fence around it.

import ./block { Code, Frame, Passage }
import ./directive { refuse_directives_in_code }
import ./invalid { InvalidDocument }
import ./line { Line, is_consecutive }
import ./margin { code_margin, is_indented, without_margin }
import ./start { Start, begins_code }
import ./syntax { Syntax }
import ./transcript { has_prompt, prompt_indent }

// Reads a block that starts with a prompt.
internal fn read_indented_code(lines: [Line], start: Start, syntax: Syntax) -> Passage
    fails InvalidDocument {
  require lines.size > 0
  proved require is_consecutive(lines) and start.line.is_part_of(lines[0])

  claim if succeeds { result.is_start_of(lines) }

  frame = Frame { margin: start.margin, needs_indent: true }
  var code: List<Line> = [start.line], prompt = start.line
  var indent = code_margin(prompt_indent(start.line, syntax))
  for line in lines[1..] {
    inner = frame.inner(line) else break
    if begins_code(inner, line, syntax) {
      indent = min(indent, code_margin(prompt_indent(inner, syntax)))
      prompt = inner
    } else {
      is_past_end = if inner.text.is_blank() {
        hides_prompt(line, inner, start, syntax)
      } else {
        is_prose(inner, code, prompt, indent)
      }

      if is_past_end { break }
    }

    code.push(inner)
  }

  passage_of(code, frame, syntax)
}

// Reads part of a listing that opens like a fence and is never closed, as when tildes underline a
// mistake.
internal fn read_unclosed_row(lines: [Line], start: Start, syntax: Syntax) -> Passage
    fails InvalidDocument {
  require lines.size > 0
  proved require is_consecutive(lines) and start.line.is_part_of(lines[0])

  claim if succeeds { result.is_start_of(lines) }

  frame = Frame { margin: start.margin }
  var code: List<Line> = [start.line]
  for line in lines[1..] {
    inner = frame.inner(line) else break
    if hides_prompt(line, inner, start, syntax) { break }
    code.push(inner)
  }

  passage_of(code, frame, syntax)
}

fn passage_of(take code: List<Line>, take frame: Frame, syntax: Syntax) -> Passage
    fails InvalidDocument {
  from code, frame

  // Even if this block doesn't run, a skip in it may be meant for the next one.
  refuse_directives_in_code(code)

  size = code.size
  if not has_prompt(code, syntax) { return Passage { block: none, size } }
  if syntax.language is not none { return Passage { block: :other_language, size } }
  Passage { block: :code(Code { lines: code, frame }), size }
}

// Whether some text is prose below the code, and not more of its last prompt's reply. `indent` is
// that of the code's outermost prompt, in whole steps.
fn is_prose(line: Line, code: [Line], last_prompt: Line, indent: Int) -> Bool {
  // Some kinds of Markdown indent the prose of a note or a tab, and its code a step further.
  if line.indent() < indent { return true }

  // In a list, a prompt's own spaces can leave its reply level with the item's prose. So a blank
  // line is taken to part the two, unless the text above it was already further out than the
  // prompt.
  if is_indented(line) or not is_indented(last_prompt) { return false }
  above = code.last_where(earlier => not earlier.text.is_blank()) else return false
  above.number + 1 < line.number and above.indent() >= last_prompt.indent()
}

// Whether taking the margin off a line took its prompt too, and so hid the start of another block.
// A prompt's ">" can pass for the mark of a quote that a listing only seemed to open.
fn hides_prompt(whole: Line, inner: Line, start: Start, syntax: Syntax) -> Bool {
  syntax.after_prompt(inner.text) is none
    and begins_code(without_margin(whole, start.open_margin()).0, whole, syntax)
}
