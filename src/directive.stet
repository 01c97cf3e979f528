// Tells a directive from other comments, and refuses one that would be passed over.

import unicode
import ./block { Block, Directive }
import ./comment { Paragraph, after_opening, inner_comments }
import ./invalid { InvalidDocument }
import ./line { Line, LineNumber }
import ./listing { Listing }

const directive_label = "examples:"

// The comment's lines are given without its opening and its closing.
pub fn read_directive(comment: [Line], listing: Listing?) -> Block? {
  at = try comment.find_where(line => not line.text.is_blank())
  command = try comment[at].text.trim().strip_prefix(directive_label)
  :directive(Directive {
    opening_line: comment[0].number,
    line: comment[at].number,
    command: command.trim(),
    body: copy comment[at + 1..],
    listing,
  })
}

// The comment is given without its opening.
pub fn is_directive(comment: Str) -> Bool { comment.trim_start().starts_with(directive_label) }

// A near miss would pass for an ordinary comment, so the example that it marks would run.
pub fn refuse_near_miss(comment: Str, line: LineNumber) fails InvalidDocument {
  if is_near_miss(comment) {
    fail InvalidDocument { line, mistake: :misspelled_directive }
  }
}

fn is_near_miss(comment: Str) -> Bool {
  if is_directive(comment) { return false }
  (label, rest) = split_word(comment.trim_start().trim_start_chars("-"))
  (command, _) = split_word(rest.trim_start().strip_prefix(":") else return false)
  label.lower_ascii() is "example" | "examples"
    and command.lower_ascii() is "skip" | "setup" | "continues"
}

// Returns the word that the text begins with, after any whitespace, and what follows it.
fn split_word(text: Str) -> (Str, Str) {
  unicode.split_prefix_where(
    text.trim_start(),
    c => unicode.is_letter(c) or c.is_digit() or c == '_',
  )
}

const quote_margin = ascii_set("> \t")

// A directive inside another comment would be ignored. That comment opens on this line.
pub fn refuse_inner_directives(comment: [Line], line: LineNumber) fails InvalidDocument {
  // The directive may be in a quote of its own.
  text = comment.map(inside => inside.text.trim_start_chars(quote_margin)).join("\n")
  inner = inner_comments(text).first_where(is_meant_as_directive) else return
  refuse_near_miss(inner, line + text.trim_suffix(inner).count("\n"))
  fail InvalidDocument { line, mistake: :unclosed_comment }
}

fn is_meant_as_directive(comment: Str) -> Bool { is_directive(comment) or is_near_miss(comment) }

// A directive that begins a line of code would be taken for a banner or a reply.
pub fn refuse_directives_in_code(code: [Line]) fails InvalidDocument {
  for at, line in code {
    opening = after_opening(line.text) else continue
    comment = with_lines_below(opening, code[at + 1..])
    refuse_near_miss(comment, line.number)
    if is_directive(comment) {
      fail InvalidDocument { line: line.number, mistake: :directive_in_code }
    }
  }
}

// A comment's first word may be on a later line. Stopping at the next comment keeps this linear.
fn with_lines_below(opening: Str, below: [Line]) -> Text {
  var text: Text = opening
  for line in below {
    if after_opening(line.text) is not none { break }
    text.add("\n{line.text}")
  }

  text
}

// A directive after other text would be ignored.
pub fn refuse_directives_in_prose(paragraph: Paragraph) fails InvalidDocument {
  comment = paragraph.comments().first_where(is_meant_as_directive) else return
  line = paragraph.line + paragraph.text.trim_suffix(comment).count("\n")
  refuse_near_miss(comment, line)
  fail InvalidDocument { line, mistake: :directive_shares_line }
}
