// Finds where comments begin and end, even in the middle of a paragraph.

import ./invalid { InvalidDocument }
import ./line { Line, LineNumber }

pub const comment_opening = "<!--"
pub const comment_closing = "-->"
pub const directive_label = "examples:"

// Returns what follows the opening of a comment, if the text begins with one.
pub fn after_opening(text: Str) -> Str? {
  rest = try text.trim_start().strip_prefix(comment_opening)

  // In "<!-->" and "<!--->", the same hyphens open and close the comment.
  if rest.starts_with(">") { return text.trim_start().strip_prefix("<!") }
  if rest.starts_with("->") { return text.trim_start().strip_prefix("<!-") }
  rest
}

// The comment is given without its opening.
pub fn is_directive(comment: Str) -> Bool { comment.trim_start().starts_with(directive_label) }

// A directive that begins a line of code would be taken for a banner or a reply.
pub fn refuse_directives_in_code(code: [Line]) fails InvalidDocument {
  for at, line in code {
    opening = after_opening(line.text) else continue
    if is_directive(with_lines_below(opening, code[at + 1..])) {
      fail InvalidDocument { line: line.number, mistake: :directive_in_code }
    }
  }
}

// A comment's first word may be on a later line. Stopping at the next comment keeps this linear.
fn with_lines_below(opening: Str, below: [Line]) -> Text {
  var text: Text = opening
  for line in below {
    if after_opening(line.text) is not none { break }
    text.add("\n{line.text}")
  }

  text
}

// Lines of prose, without their margins. A code span or a comment can run from one to another.
pub data Paragraph { line: LineNumber, text: Text }

// A directive after other text would be ignored.
pub fn Paragraph.refuse_directives(self) fails InvalidDocument {
  directive = @comments().first_where(is_directive) else return
  line = @line + @text.trim_suffix(directive).count("\n")
  fail InvalidDocument { line, mistake: :directive_shares_line }
}

pub fn Paragraph.has_open_comment(self) -> Bool {
  @comments().last() is some(comment) and not comment.contains(comment_closing)
}

const inline_marks = ascii_set("\\`<")

// Returns all of the text after each comment's opening, unless that's escaped or in a code span.
fn Paragraph.comments(self) -> List<Str> {
  var comments = List<Str>(), rest = @text[..], may_close = true
  while rest.find_in(inline_marks) is some(at) {
    decreases rest.size

    marked = rest[at..]
    if after_opening(marked) is some(comment) {
      comments.push(comment)
      after = if may_close { comment.cut_text(comment_closing).1 } else { none }
      may_close = after is not none
      rest = after else comment
    } else if marked[0] == '`' {
      rest = after_code_span(marked)
    } else {
      is_escape = marked[0] == '\\' and marked.get(1) is some(next) and inline_marks.has(next)
      rest = marked[if is_escape { 2 } else { 1 }..]
    }
  }

  comments
}

// A span ends at just as many backticks as began it. Without those, the first are plain text.
fn after_code_span(text: Str) -> Str {
  inside = text.trim_start_chars("`")
  var rest = inside
  while rest.find('`') is some(at) {
    decreases rest.size

    closing = rest[at..]
    rest = closing.trim_start_chars("`")
    if closing.size - rest.size == text.size - inside.size { return rest }
  }

  inside
}
