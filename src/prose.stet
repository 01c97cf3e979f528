// Tells apart the lines that aren't code or comments, to find the headings among them.

import ./line { Line }
import ./margin { blanks, is_indented, is_rule }

// What a line is part of, as far as that matters to the line below it.
pub type Prose = paragraph | table_row | other

// The line has no margin, and `above` is for the same quote or item.
pub fn classify(line: Line, above: Prose) -> Prose {
  text = line.text.trim()
  if text.is_empty() or is_rule(line) or is_underline(line) or hashed_title(line) is not none {
    return :other
  }

  match above {
    :paragraph => if is_table_divider(text) { :table_row } else { :paragraph }
    :table_row => :table_row
    :other => if is_link_definition(text) { :other } else { :paragraph }
  }
}

const divider_marks = ascii_set("|-: \t")
const title_marks = ascii_set("\"'(")

fn is_table_divider(text: Str) -> Bool {
  text.has('|') and text.has('-') and text.trim_chars(divider_marks).is_empty()
}

// A label, an address and perhaps a title, as in [home]: /index.html "Home".
fn is_link_definition(text: Str) -> Bool {
  (label, rest) = text.cut(']')
  words = (rest?.strip_prefix(":") else return false).words().list()
  label.starts_with("[") and (words.size == 1 or (words.size > 1 and title_marks.has(words[1][0])))
}

// Reads a heading such as "## Title" or "## Title ##".
pub fn hashed_title(line: Line) -> Str? {
  content = line.text.trim()
  title = content.trim_start_chars("#")
  if is_indented(line) or not (1 <= content.size - title.size <= 6) { return none }
  if title.get(0) is some(first) and not blanks.has(first) { return none }

  // Closing hashes need a space before them, so "C#" keeps its own.
  unclosed = title.trim_end_chars("#")
  if unclosed.trim_end().size < unclosed.size { unclosed.trim() } else { title.trim() }
}

pub fn is_underline(line: Line) -> Bool {
  marks = line.text.trim()
  not is_indented(line)
    and not marks.is_empty()
    and (marks.trim_chars("=").is_empty() or marks.trim_chars("-").is_empty())
}
