// Finds where comments begin and end, even in the middle of a paragraph.

import unicode
import ./invalid { InvalidDocument }
import ./line { Line, LineNumber }

pub const comment_opening = "<!--"
pub const comment_closing = "-->"
pub const directive_label = "examples:"

// Returns what follows the opening of a comment, if the text begins with one.
pub fn after_opening(text: Str) -> Str? {
  rest = try text.trim_start().strip_prefix(comment_opening)

  // In "<!-->" and "<!--->", the same hyphens open and close the comment.
  if rest.starts_with(">") { return text.trim_start().strip_prefix("<!") }
  if rest.starts_with("->") { return text.trim_start().strip_prefix("<!-") }
  rest
}

// The comment is given without its opening.
pub fn is_directive(comment: Str) -> Bool { comment.trim_start().starts_with(directive_label) }

// A near miss would pass for an ordinary comment, so the example that it marks would run.
pub fn refuse_near_miss(comment: Str, line: LineNumber) fails InvalidDocument {
  if is_near_miss(comment) {
    fail InvalidDocument { line, mistake: :misspelled_directive }
  }
}

fn is_near_miss(comment: Str) -> Bool {
  if is_directive(comment) { return false }
  (label, rest) = split_word(comment.trim_start().trim_start_chars("-"))
  (command, _) = split_word(rest.trim_start().strip_prefix(":") else return false)
  label.lower_ascii() is "example" | "examples"
    and command.lower_ascii() is "skip" | "setup" | "continues"
}

// Returns the word that the text begins with, after any whitespace, and what follows it.
fn split_word(text: Str) -> (Str, Str) {
  unicode.split_prefix_where(
    text.trim_start(),
    c => unicode.is_letter(c) or c.is_digit() or c == '_',
  )
}

// Returns all of the text after each further opening that comes before the comment's end.
fn inner_comments(comment: Str) -> List<Str> {
  beyond = comment.size - comment.cut_text(comment_closing).0.size
  var inner = List<Str>(), rest = comment
  while rest.cut_text(comment_opening).1 is some(next) and next.size >= beyond {
    decreases rest.size

    inner.push(next)
    rest = next
  }

  inner
}

const quote_margin = ascii_set("> \t")

// A directive inside another comment would be ignored. That comment opens on this line.
pub fn refuse_inner_directives(comment: [Line], line: LineNumber) fails InvalidDocument {
  // The directive may be in a quote of its own.
  text = comment.map(inside => inside.text.trim_start_chars(quote_margin)).join("\n")
  inner = inner_comments(text).first_where(is_meant_as_directive) else return
  refuse_near_miss(inner, line + text.trim_suffix(inner).count("\n"))
  fail InvalidDocument { line, mistake: :unclosed_comment }
}

fn is_meant_as_directive(comment: Str) -> Bool { is_directive(comment) or is_near_miss(comment) }

// A directive that begins a line of code would be taken for a banner or a reply.
pub fn refuse_directives_in_code(code: [Line]) fails InvalidDocument {
  for at, line in code {
    opening = after_opening(line.text) else continue
    comment = with_lines_below(opening, code[at + 1..])
    refuse_near_miss(comment, line.number)
    if is_directive(comment) {
      fail InvalidDocument { line: line.number, mistake: :directive_in_code }
    }
  }
}

// A comment's first word may be on a later line. Stopping at the next comment keeps this linear.
fn with_lines_below(opening: Str, below: [Line]) -> Text {
  var text: Text = opening
  for line in below {
    if after_opening(line.text) is not none { break }
    text.add("\n{line.text}")
  }

  text
}

// Lines of prose, without their margins. A code span or a comment can run from one to another.
pub data Paragraph { line: LineNumber, text: Text }

// A directive after other text would be ignored.
pub fn Paragraph.refuse_directives(self) fails InvalidDocument {
  comment = @comments().first_where(is_meant_as_directive) else return
  line = @line + @text.trim_suffix(comment).count("\n")
  refuse_near_miss(comment, line)
  fail InvalidDocument { line, mistake: :directive_shares_line }
}

pub fn Paragraph.has_open_comment(self) -> Bool {
  @comments().last() is some(comment) and not comment.contains(comment_closing)
}

const inline_marks = ascii_set("\\`<")

// Returns all of the text after each comment's opening, unless that's escaped or in a code span.
fn Paragraph.comments(self) -> List<Str> {
  var comments = List<Str>(), rest = @text[..], may_close = true
  while rest.find_in(inline_marks) is some(at) {
    decreases rest.size

    marked = rest[at..]
    if after_opening(marked) is some(comment) {
      comments.push(comment)
      after = if may_close { comment.cut_text(comment_closing).1 } else { none }
      may_close = after is not none
      if may_close { comments.append(inner_comments(comment)) }
      rest = after else comment
    } else if marked[0] == '`' {
      rest = after_code_span(marked)
    } else {
      is_escape = marked[0] == '\\' and marked.get(1) is some(next) and inline_marks.has(next)
      rest = marked[if is_escape { 2 } else { 1 }..]
    }
  }

  comments
}

// A span ends at just as many backticks as began it. Without those, the first are plain text.
fn after_code_span(text: Str) -> Str {
  inside = text.trim_start_chars("`")
  var rest = inside
  while rest.find('`') is some(at) {
    decreases rest.size

    closing = rest[at..]
    rest = closing.trim_start_chars("`")
    if closing.size - rest.size == text.size - inside.size { return rest }
  }

  inside
}
