// Reads the lines that aren't code or comments, and finds the headings among them.

import ./block { Heading, Passage }
import ./comment { Paragraph, after_opening, comment_closing }
import ./directive { refuse_directives_in_prose }
import ./fence { opening_fence }
import ./invalid { InvalidDocument }
import ./line { Line }
import ./margin { Container, blanks, is_indented, is_rule, open_container, without_margin }
import ./start { Start }

// A line of prose, with any that it has wrapped onto.
pub type Prose { kind: Kind, paragraph: Paragraph, has_wrapped: Bool = false }

// What a line is part of, as far as that matters to the line below it.
type Kind = paragraph | table_row | other

// This is what there is at the top of a document, and below code.
pub fn Prose.new() -> Prose {
  Prose { kind: :other, paragraph: Paragraph { line: 1, text: "" } }
}

pub fn Prose.beginning_at(start: Start, above: Prose) -> Prose {
  kind_above = if start.depth == start.margin.size { above.kind } else { Kind.other }
  Prose {
    kind: if start.is_in_listing() { :other } else { classify(start.line, kind_above) },
    paragraph: Paragraph { line: start.line.number, text: start.line.text },
  }
}

// What follows a comment on its line only wraps if it opens another.
pub fn Prose.after_comment(take rest: Paragraph) -> Prose {
  Prose { kind: if rest.has_open_comment() { :paragraph } else { :other }, paragraph: rest }
}

pub fn Prose.is_paragraph(self) -> Bool { @kind is :paragraph }

pub fn Prose.has_text(self) -> Bool { not @paragraph.text.is_blank() }

pub fn Prose.refuse_directives(self) fails InvalidDocument {
  refuse_directives_in_prose(@paragraph)
}

// Whether the lines start with more of this paragraph. That may be indented, or leave out the
// margin.
pub fn Prose.wraps_onto(self, start: Start, lines: [Line]) -> Bool {
  if not @is_paragraph() { return false }
  if start.is_code {
    return @paragraph.has_open_comment() and has_comment_end(lines)
  }

  if begins_fence_or_comment(start.line) { return false }
  opened = start.margin.get(start.depth) else return classify(start.line, @kind) is :paragraph
  opened is :indented(_)
}

// A comment that begins in a paragraph has to end there, or it's only text.
fn has_comment_end(lines: [Line]) -> Bool {
  for line in lines {
    if line.text.is_blank() or begins_fence_or_comment(line) { break }
    if line.text.contains(comment_closing) { return true }
  }

  false
}

fn begins_fence_or_comment(line: Line) -> Bool {
  opening_fence(line) is not none or after_opening(line.text) is not none
}

pub fn Prose.add_wrapped(edit self, line: Line) {
  @paragraph.text.add("\n{line.text}")
  @has_wrapped = true
}

// Reads the first of the lines, which is the last of this prose, and any underline below it. The
// passage has no block unless it's a heading.
pub fn Prose.read_heading(edit self, lines: [Line], margin: [Container]) -> Passage {
  from lines
  require lines.size > 0

  line = lines[0].number
  if hashed_title(lines[0]) is some(title) {
    return Passage { block: :heading(Heading { line, title }), size: 1 }
  }

  if lines.size == 1 or not @is_underlined(lines[0], lines[1], margin) {
    return Passage { block: none, size: 1 }
  }

  @kind = :other
  Passage { block: :heading(Heading { line, title: lines[0].text.trim() }), size: 2 }
}

// Below a quote or an item, and not in it, an underline is a horizontal rule.
fn Prose.is_underlined(self, title: Line, below: Line, margin: [Container]) -> Bool {
  @is_paragraph()
    and is_underline(below)
    and open_container(title, @has_wrapped) is none
    and without_margin(below, margin).1 == margin.size
}

// The line has no margin, and `above` is for the same quote or item.
fn classify(line: Line, above: Kind) -> Kind {
  text = line.text.trim()
  if text.is_empty() or is_rule(line) or is_underline(line) or hashed_title(line) is not none {
    return :other
  }

  match above {
    :paragraph => if is_table_divider(text) { :table_row } else { :paragraph }
    :table_row => :table_row
    :other => if is_link_definition(text) { :other } else { :paragraph }
  }
}

const divider_marks = ascii_set("|-: \t")
const title_marks = ascii_set("\"'(")

fn is_table_divider(text: Str) -> Bool {
  text.has('|') and text.has('-') and text.trim_chars(divider_marks).is_empty()
}

// A label, an address and perhaps a title, as in [home]: /index.html "Home".
fn is_link_definition(text: Str) -> Bool {
  (label, rest) = text.cut(']')
  words = (rest?.strip_prefix(":") else return false).words().list()
  label.starts_with("[") and (words.size == 1 or (words.size > 1 and title_marks.has(words[1][0])))
}

// Reads a heading such as "## Title" or "## Title ##".
fn hashed_title(line: Line) -> Str? {
  content = line.text.trim()
  title = content.trim_start_chars("#")
  if is_indented(line) or not (1 <= content.size - title.size <= 6) { return none }
  if title.get(0) is some(first) and not blanks.has(first) { return none }

  // Closing hashes need a space before them, so "C#" keeps its own.
  unclosed = title.trim_end_chars("#")
  if unclosed.trim_end().size < unclosed.size { unclosed.trim() } else { title.trim() }
}

fn is_underline(line: Line) -> Bool {
  marks = line.text.trim()
  not is_indented(line)
    and not marks.is_empty()
    and (marks.trim_chars("=").is_empty() or marks.trim_chars("-").is_empty())
}
