// Reads what quotes, list items and indentation put in front of a line.

import ./line { Line }

const code_indent = 4
pub const blanks = ascii_set(" \t")
const digits = ascii_set("0123456789")
const rule_marks = [ascii_set("- \t"), ascii_set("* \t"), ascii_set("_ \t")]

// A margin is a list of these, from the outermost inward. A number is a width in columns.
pub type Container = quote | item(Int) | indented(Int)

pub fn is_indented(line: Line) -> Bool { line.indent() >= code_indent }

// The indentation that a block needs, if one of its lines has this much.
pub fn code_margin(indent: Int) -> Int {
  if indent < code_indent { indent } else { indent - indent % code_indent }
}

// A horizontal rule, such as "---" or "* * *".
pub fn is_rule(line: Line) -> Bool {
  not is_indented(line)
    and rule_marks.any(marks => line.text.trim_end_chars(marks).is_empty())
    and line.text.bytes.count(byte => not blanks.has(byte)) >= 3
}

// Returns the container that the line begins with, and the rest of the line. Where the line could
// be more of a paragraph, some marks of items are only wrapped prose.
pub fn open_container(line: Line, is_in_paragraph: Bool) -> (Container, Line)? {
  claim if result is some((_, inner)) { inner.is_part_of(line) }

  if line.text.is_blank() { return none }
  if is_indented(line) {
    width = code_margin(line.indent())
    return (:indented(width), line.outdented(width))
  }

  if after_quote_mark(line) is some(quoted) { return (:quote, quoted) }

  rest = try after_list_mark(line)
  if is_in_paragraph and not interrupts_paragraph(line, rest) { return none }

  // If code follows an item's mark, only one space belongs to the mark.
  gap = if rest.text.is_blank() or rest.indent() > code_indent { 1 } else { rest.indent() }
  (:item(rest.column - line.column + gap), rest.outdented(gap))
}

// To interrupt a paragraph, an item needs text after its mark, and a bullet or the number 1.
fn interrupts_paragraph(item: Line, rest: Line) -> Bool {
  mark = item.text.trim_suffix(rest.text).trim_start()
  not rest.text.is_blank() and mark.trim_start_chars("0") is "1." | "1)" | "-" | "+" | "*"
}

// Removes as much of the margin as the line has, and returns how many containers that was.
pub fn without_margin(line: Line, margin: [Container]) -> (Line, Size) {
  from line

  claim result.0.is_part_of(line) and result.1 <= margin.size

  var inner = line
  for depth, container in margin { inner = enter(container, inner) else return (inner, depth) }
  (inner, margin.size)
}

// Returns the rest of the line, if it's in a container that's already open.
fn enter(container: Container, line: Line) -> Line? {
  claim if result is some(inner) { inner.is_part_of(line) }

  (least, most) = match container {
    :quote => return after_quote_mark(line)
    :item(width) => (width, width)
    :indented(width) => (code_indent, width)
  }

  inner = line.outdented(most)
  if inner.column - line.column >= least or line.text.is_blank() { inner } else { none }
}

fn after_quote_mark(line: Line) -> Line? {
  if is_indented(line) { return none }
  (try line.after(">")).outdented(1)
}

fn after_list_mark(line: Line) -> Line? {
  mark = try line.text.words().first()
  sign = mark.trim_start_chars(digits)
  is_mark = if sign.size < mark.size { sign is "." | ")" } else { sign is "-" | "+" | "*" }
  if is_mark and not is_rule(line) { line.after(mark) } else { none }
}
