// Reads fenced code.

import ./block { Code, Frame, Passage }
import ./indented { read_unclosed_row }
import ./invalid { InvalidDocument }
import ./line { Line, is_consecutive }
import ./listing { ListingFinder }
import ./margin { is_indented, without_margin }
import ./start { Start }
import ./syntax { Syntax }
import ./transcript { has_prompt }

// The label is the first word after the marks.
pub type Fence { marks: Str, label: Str }

// In a listing, what a tool printed can look like a fence. So this says what else one could be.
type Lookalike =
  // Two rows of marks, with whatever was printed between them.
  | rows
  // The same, where the first row underlines a banner at the top of a session.
  | underline

// Reads what a fence opens at the start of the lines.
internal fn read_fence(
  lines: [Line],
  start: Start,
  fence: Fence,
  is_below_text: Bool,
  edit listings: ListingFinder,
  syntax: Syntax,
) -> Passage fails InvalidDocument {
  from lines, start, fence, syntax
  require lines.size > 0
  proved require is_consecutive(lines) and start.line.is_part_of(lines[0])

  claim if succeeds { result.is_start_of(lines) }

  frame = Frame { margin: start.margin, indent: start.line.indent(), marks: fence.marks }
  code = fenced_code(lines, frame) else {
    if start.is_in_listing() { return read_unclosed_row(lines, start, syntax) }
    fail InvalidDocument { line: lines[0].number, mistake: :unclosed_fence }
  }

  size = code.size + 2
  lookalike = fence.lookalike(start, is_below_text)
  if lookalike is not none and not has_prompt(code, syntax) { return Passage { block: none, size } }
  if syntax.language is some(language) and not fence.is_in(language) {
    return Passage { block: :other_language, size }
  }

  listing = if lookalike == :underline { listings.find(lines, start) } else { none }
  Passage { block: :code(Code { lines: code, frame, listing }), size }
}

// Returns none if it can only be a fence.
fn Fence.lookalike(self, start: Start, is_below_text: Bool) -> Lookalike? {
  if not start.is_in_listing() or @names_language() { return none }
  if is_below_text and @marks.starts_with("~") { :underline } else { :rows }
}

const language_ends = ascii_set(",\{}")

// A language that has braces or commas of its own has to be the whole label.
fn Fence.is_in(self, language: Str) -> Bool {
  name = @label.strip_prefix("\{.") else @label.trim_prefix("\{")
  @label == language or name.cut_in(language_ends).0.equals_no_case_ascii(language)
}

// What follows an underline's tildes, as in "~~~^~~", is no name.
fn Fence.names_language(self) -> Bool { @label.bytes.any(byte => byte.is_letter()) }

pub fn opening_fence(line: Line) -> Fence? {
  content = line.text.trim()
  is_tildes = content.starts_with("~")
  info = if is_tildes { content.trim_start_chars("~") } else { content.trim_start_chars("`") }
  marks = content.trim_suffix(info)

  // With more backticks on the line, it's a code span in a paragraph.
  if marks.size < 3 or (not is_tildes and info.has('`')) { return none }
  Fence { marks, label: info.words().first() else "" }
}

// Returns none unless the fence is closed within its margin.
fn fenced_code(lines: [Line], frame: Frame) -> List<Line>? {
  from lines
  require lines.size > 0

  claim if result is some(code) {
    code.size + 2 <= lines.size and every at, line in code { line.is_part_of(lines[at + 1]) }
  }

  var code = List<Line>()
  for line in lines[1..] {
    content = frame.inner(line) else {
      is_closed = without_margin(line, frame.margin).1 == frame.margin.size
      return if is_closed { code } else { none }
    }

    code.push(content)
  }

  none
}

pub fn is_closing_fence(line: Line, marks: Str) -> Bool {
  fence = opening_fence(line) else return false
  not is_indented(line) and fence.label.is_empty() and fence.marks.starts_with(marks)
}
