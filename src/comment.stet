// Finds where comments begin and end, even in the middle of a paragraph.

import ./block { Passage }
import ./directive { is_directive, read_directive, refuse_inner_directives, refuse_near_miss }
import ./invalid { InvalidDocument }
import ./line { Line, LineNumber, is_consecutive }
import ./listing { ListingFinder }
import ./margin { without_margin }
import ./start { Start }

const comment_opening = "<!--"
pub const comment_closing = "-->"

// Returns what follows the opening of a comment, if the text begins with one.
pub fn after_opening(text: Str) -> Str? {
  rest = try text.trim_start().strip_prefix(comment_opening)

  // In "<!-->" and "<!--->", the same hyphens open and close the comment.
  if rest.starts_with(">") { return text.trim_start().strip_prefix("<!") }
  if rest.starts_with("->") { return text.trim_start().strip_prefix("<!-") }
  rest
}

// `rest` is what follows the comment on its last line.
pub data Comment { passage: Passage, rest: Paragraph }

// Reads a comment that begins a line. `opening` is the rest of that line, after the opening mark.
internal fn read_comment(
  lines: [Line],
  start: Start,
  opening: Str,
  edit listings: ListingFinder,
) -> Comment fails InvalidDocument {
  require lines.size > 0
  proved require is_consecutive(lines)

  claim if succeeds { result.passage.is_start_of(lines) }

  var inside = List<Line>()
  for index, line in lines {
    invariant inside.size == index and every at, kept in inside {
      kept.number == lines[at].number and (at == 0 or lines[at].text.bytes.contains(kept.text))
    }

    whole = if index == 0 {
      Line { ..line, text: opening }
    } else {
      comment_line(line, start, inside) else break
    }

    (text, after) = whole.text.cut_text(comment_closing)
    inside.push(Line { ..whole, text })
    trailing = after else continue

    refuse_near_miss(text_of(inside), lines[0].number)
    directive = read_directive(inside, listings.find(lines, start))
    if directive is not none and not trailing.is_blank() {
      fail InvalidDocument { line: line.number, mistake: :directive_shares_line }
    }

    refuse_inner_directives(inside, lines[0].number)
    return Comment {
      passage: Passage { block: directive, size: index + 1 },
      rest: Paragraph { line: line.number, text: trailing },
    }
  }

  refuse_near_miss(text_of(inside), lines[0].number)
  fail InvalidDocument { line: lines[0].number, mistake: :unclosed_comment }
}

fn text_of(lines: [Line]) -> Text { lines.map(line => line.text).join("\n") }

// Returns a further line of a comment without its margin, or none if the comment was surely meant
// to have ended by then. Reading on would hide examples, or the directive that skips them.
fn comment_line(line: Line, start: Start, comment: [Line]) -> Line? fails InvalidDocument {
  from line

  claim if succeeds and result is some(inner) { inner.is_part_of(line) }

  (inner, depth) = without_margin(line, start.margin)
  if inner.text.cut_last_text(comment_opening).1 is some(next) {
    refuse_near_miss(next, line.number)
    if is_directive(next) { return none }
  }

  // Setup, and a comment's last line, are often written without the margin.
  belongs = depth == start.margin.size
    or inner.text.contains(comment_closing)
    or (comment.first_where(above => not above.text.is_blank()) is some(first)
      and is_directive(first.text))
  if belongs { inner.outdented(start.line.indent()) } else { none }
}

// Returns all of the text after each further opening that comes before the comment's end.
pub fn inner_comments(comment: Str) -> List<Str> {
  beyond = comment.size - comment.cut_text(comment_closing).0.size
  var inner = List<Str>(), rest = comment
  while rest.cut_text(comment_opening).1 is some(next) and next.size >= beyond {
    decreases rest.size

    inner.push(next)
    rest = next
  }

  inner
}

// Lines of prose, without their margins. A code span or a comment can run from one to another.
pub data Paragraph { line: LineNumber, text: Text }

pub fn Paragraph.has_open_comment(self) -> Bool {
  @comments().last() is some(comment) and not comment.contains(comment_closing)
}

const inline_marks = ascii_set("\\`<")

// Returns all of the text after each comment's opening, unless that's escaped or in a code span.
pub fn Paragraph.comments(self) -> List<Str> {
  var comments = List<Str>(), rest = @text[..], may_close = true
  while rest.find_in(inline_marks) is some(at) {
    decreases rest.size

    marked = rest[at..]
    if after_opening(marked) is some(comment) {
      comments.push(comment)
      after = if may_close { comment.cut_text(comment_closing).1 } else { none }
      may_close = after is not none
      if may_close { comments.append(inner_comments(comment)) }
      rest = after else comment
    } else if marked[0] == '`' {
      rest = after_code_span(marked)
    } else {
      is_escape = marked[0] == '\\' and marked.get(1) is some(next) and inline_marks.has(next)
      rest = marked[if is_escape { 2 } else { 1 }..]
    }
  }

  comments
}

// A span ends at just as many backticks as began it. Without those, the first are plain text.
fn after_code_span(text: Str) -> Str {
  inside = text.trim_start_chars("`")
  var rest = inside
  while rest.find('`') is some(at) {
    decreases rest.size

    closing = rest[at..]
    rest = closing.trim_start_chars("`")
    if closing.size - rest.size == text.size - inside.size { return rest }
  }

  inside
}
