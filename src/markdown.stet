// Finds the parts of a Markdown document that matter to examples: headings, code and directives.

import ./invalid { InvalidDocument }
import ./margin { Container, blanks, code_indent, open_container, without_margin }
import ./syntax { Syntax }
import ./transcript { Line, LineNumber, is_consecutive, is_on_line }

pub type Block = heading(Heading) | code(List<Line>) | other_language | directive(Directive)

pub data Heading { line: LineNumber, title: Str }

// A comment that begins with "examples:". The command is the rest of that line.
pub data Directive { line: LineNumber, command: Str, body: List<Line> }

const directive_label = "examples:"

// The lines of a block that may have prompts.
pub spec fn Block.lines(self) -> [Line] {
  match self {
    :code(lines) => lines
    :directive(directive) => directive.body
    :heading(_) | :other_language => []
  }
}

pub fn read_blocks(markdown: Str, syntax: Syntax) -> List<Block> fails InvalidDocument {
  claim if succeeds {
    every block in result { is_consecutive(block.lines()) }
  }

  claim if succeeds {
    every block in result {
      every line in block.lines() { is_on_line(markdown.lines(), line.number, line.text) }
    }
  }

  // No line is read twice.
  claim if succeeds {
    every later in 0..result.size, earlier in 0..later {
      every above in result[earlier].lines(), below in result[later].lines() {
        above.number < below.number
      }
    }
  }

  lines = numbered_lines(markdown)
  var blocks = List<Block>(), at = 0
  while at < lines.size {
    decreases lines.size - at
    invariant every block in blocks {
      every line in block.lines() { line.number <= at }
    }

    (block, size) = read_block(lines[at..], syntax)
    if block is some(found) { blocks.push(found) }
    at += size
  }

  blocks
}

fn numbered_lines(markdown: Str) -> List<Line> {
  claim result.size == markdown.lines().size
  claim every at, line in result { line.number == at + 1 and line.text == markdown.lines()[at] }

  var lines = List<Line>()
  for index, text in markdown.lines() { lines.push(Line { number: index + 1, text }) }
  lines
}

// Returns the block that the lines begin with, unless it's of no interest, and how many it takes.
fn read_block(lines: [Line], syntax: Syntax) -> (Block?, Int) fails InvalidDocument {
  require lines.size > 0
  proved require is_consecutive(lines)

  claim if succeeds { 1 <= result.1 <= lines.size }
  claim if succeeds and result.0 is some(block) { is_part_of(block.lines(), lines[..result.1]) }

  first = lines[0]
  if is_indented(first) and syntax.after_prompt(first.text) is not none {
    code = indented_code(lines)
    return (if syntax.language is none { :code(code) } else { :other_language }, code.size)
  }

  (margin, inner) = split_margin(first)
  content = inner.text.trim_start()
  if opening_fence(content) is some(fence) {
    code = fenced_code(lines, margin, inner.indent(), fence.marks)
    is_wanted = syntax.language is none or syntax.language == fence.language
    return (if is_wanted { :code(code) } else { :other_language }, code.size + 2)
  }

  if content.starts_with("<!--") { return read_comment(lines, margin, inner) }

  refuse_inline_directive(first)
  if hashed_title(first) is some(title) {
    return (:heading(Heading { line: first.number, title }), 1)
  }

  is_prose = margin.is_empty() and not content.is_empty()
  if is_prose and not is_underline(first) and lines.size > 1 and is_underline(lines[1]) {
    return (:heading(Heading { line: first.number, title: content.trim() }), 2)
  }

  (none, 1)
}

// Whether these are neighboring lines of the source, in order.
spec fn is_part_of(part: [Line], source: [Line]) -> Bool {
  is_consecutive(part) and every line in part {
    source.size > 0
      and source[0].number <= line.number < source[0].number + source.size
      and source[line.number - source[0].number].text.bytes.contains(line.text)
  }
}

fn is_indented(line: Line) -> Bool { line.indent() >= code_indent }

// Returns the containers that a line begins with, and the rest of it.
fn split_margin(line: Line) -> (List<Container>, Line) {
  var margin = List<Container>(), rest = line
  while open_container(rest) is some((container, inner)) {
    margin.push(container)
    rest = inner
  }

  (margin, rest)
}

fn indented_code(lines: [Line]) -> List<Line> {
  require lines.size > 0

  claim 1 <= result.size <= lines.size
  claim result == lines[..result.size]

  margin = lines[0].indent()
  end = lines[1..].find_where(line => not line.text.is_blank() and line.indent() < margin)
  copy lines[..(end else lines.size - 1) + 1]
}

data Fence { marks: Str, language: Str }

fn opening_fence(content: Str) -> Fence? {
  is_tildes = content.starts_with("~")
  info = if is_tildes { content.trim_start_chars("~") } else { content.trim_start_chars("`") }
  marks = content.trim_suffix(info)

  // With more backticks on the line, it's a code span in a paragraph.
  if marks.size < 3 or (not is_tildes and info.has('`')) { return none }
  Fence { marks, language: info.words().first() else "" }
}

fn fenced_code(lines: [Line], margin: [Container], indent: Int, marks: Str) -> List<Line>
    fails InvalidDocument {
  from lines
  require lines.size > 0

  claim if succeeds { result.size + 2 <= lines.size }
  claim if succeeds {
    every at, line in result { line.is_part_of(lines[at + 1]) }
  }

  var code = List<Line>()
  for line in lines[1..] {
    (inner, depth) = without_margin(line, margin)
    if margin[depth..].has(:quote) { break }
    if is_closing_fence(inner.outdented(indent), marks) { return code }
    code.push(inner.outdented(indent))
  }

  fail InvalidDocument { line: lines[0].number, mistake: :unclosed_fence }
}

fn is_closing_fence(line: Line, marks: Str) -> Bool {
  fence = opening_fence(line.text.trim()) else return false
  not is_indented(line) and fence.language.is_empty() and fence.marks.starts_with(marks)
}

// `opening` is the first line without its margin.
fn read_comment(lines: [Line], margin: [Container], opening: Line) -> (Block?, Int)
    fails InvalidDocument {
  from lines, opening
  require lines.size > 0
  proved require is_consecutive(lines)

  claim if succeeds { 1 <= result.1 <= lines.size }
  claim if succeeds and result.0 is some(block) { is_part_of(block.lines(), lines[..result.1]) }

  var inside = List<Line>()
  for index, line in lines {
    invariant inside.size == index and every at, kept in inside {
      kept.number == lines[at].number and (at == 0 or lines[at].text.bytes.contains(kept.text))
    }

    whole = if index == 0 {
      Line { ..line, text: opening.text.trim_start().trim_prefix("<!--") }
    } else {
      without_margin(line, margin).0.outdented(opening.indent())
    }

    (text, after) = whole.text.cut_text("-->")
    inside.push(Line { ..whole, text })
    trailing = after else continue

    directive = read_directive(inside)
    if directive is not none and not trailing.is_blank() {
      fail InvalidDocument { line: line.number, mistake: :directive_shares_line }
    }

    refuse_inline_directive(Line { number: line.number, text: trailing })
    return (directive, index + 1)
  }

  fail InvalidDocument { line: lines[0].number, mistake: :unclosed_comment }
}

fn read_directive(comment: [Line]) -> Block? {
  at = try comment.find_where(line => not line.text.is_blank())
  command = try comment[at].text.trim().strip_prefix(directive_label)
  :directive(Directive {
    line: comment[at].number,
    command: command.trim(),
    body: copy comment[at + 1..],
  })
}

// A directive after other text would be ignored. One that's quoted in a code span is meant to be.
fn refuse_inline_directive(line: Line) fails InvalidDocument {
  var is_quoted = false
  for index, part in line.text.split_text("<!--") {
    if index > 0 and not is_quoted and part.trim_start().starts_with(directive_label) {
      fail InvalidDocument { line: line.number, mistake: :directive_shares_line }
    }

    if part.count("`") % 2 == 1 { is_quoted = not is_quoted }
  }
}

// Reads a heading such as "## Title" or "## Title ##".
fn hashed_title(line: Line) -> Str? {
  content = line.text.trim()
  title = content.trim_start_chars("#")
  if is_indented(line) or not (1 <= content.size - title.size <= 6) { return none }
  if title.get(0) is some(first) and not blanks.has(first) { return none }

  // Closing hashes need a space before them, so "C#" keeps its own.
  unclosed = title.trim_end_chars("#")
  if unclosed.trim_end().size < unclosed.size { unclosed.trim() } else { title.trim() }
}

fn is_underline(line: Line) -> Bool {
  marks = line.text.trim()
  not is_indented(line)
    and not marks.is_empty()
    and (marks.trim_chars("=").is_empty() or marks.trim_chars("-").is_empty())
}
