// Finds the parts of a Markdown document that matter to examples: headings, code and directives.

import ./block { Block, Heading, Passage }
import ./comment { Comment, Paragraph, after_opening, comment_closing, read_comment }
import ./directive { refuse_directives_in_prose }
import ./fence { opening_fence, read_fence }
import ./indented { read_indented_code }
import ./invalid { InvalidDocument }
import ./line { Line, is_consecutive, is_on_line }
import ./listing { ListingFinder }
import ./margin { Container, open_container, without_margin }
import ./prose { Prose, classify, hashed_title, is_underline }
import ./start { Start, split_margin }
import ./syntax { Syntax }

// The quotes and items that the lines so far have left open, and what the last one was part of.
data Context {
  margin: List<Container> = [],
  prose: Prose = :other,
  paragraph: Paragraph = Paragraph { line: 1, text: "" },
  listings: ListingFinder = ListingFinder {},
}

pub fn read_blocks(markdown: Str, syntax: Syntax) -> List<Block> fails InvalidDocument {
  claim if succeeds {
    every block in result { is_consecutive(block.lines()) }
  }

  claim if succeeds {
    every block in result {
      every line in block.lines() { is_on_line(markdown.lines(), line.number, line.text) }
    }
  }

  // No line is read twice.
  claim if succeeds {
    every later in 0..result.size, earlier in 0..later {
      every above in result[earlier].lines(), below in result[later].lines() {
        above.number < below.number
      }
    }
  }

  lines = numbered_lines(markdown)
  var blocks = List<Block>(), context = Context {}, at = 0
  while at < lines.size {
    decreases lines.size - at
    invariant every block in blocks {
      every line in block.lines() { line.number <= at }
    }

    passage = read_passage(edit context, lines[at..], syntax)
    at += passage.size
    if take passage.block is some(block) { blocks.push(block) }
  }

  refuse_directives_in_prose(context.paragraph)
  blocks
}

fn numbered_lines(markdown: Str) -> List<Line> {
  claim result.size == markdown.lines().size
  claim every at, line in result { line.number == at + 1 and line.text == markdown.lines()[at] }

  var lines = List<Line>()
  for index, text in markdown.lines() { lines.push(Line { number: index + 1, text }) }
  lines
}

// Reads the passage that the lines begin with.
fn read_passage(edit context: Context, lines: [Line], syntax: Syntax) -> Passage
    fails InvalidDocument {
  from lines, syntax
  require lines.size > 0
  proved require is_consecutive(lines)

  claim if succeeds { result.is_start_of(lines) }

  start = split_margin(lines[0], context.margin, context.prose is :paragraph, syntax)
  if context.wraps_onto(start, lines) {
    context.paragraph.text.add("\n{start.line.text}")
    return read_heading(edit context, lines, true)
  }

  refuse_directives_in_prose(context.paragraph)
  above = if start.depth == start.margin.size { context.prose } else { Prose.other }
  is_below_text = not context.paragraph.text.is_blank()
  context = Context { margin: start.open_margin(), listings: context.listings }
  if start.is_code { return read_indented_code(lines, start, syntax) }

  if opening_fence(start.line) is some(fence) {
    return read_fence(lines, start, fence, is_below_text, edit context.listings, syntax)
  }

  if after_opening(start.line.text) is some(opening) {
    Comment { passage, rest } = read_comment(lines, start, opening, edit context.listings)
    if rest.has_open_comment() { context.prose = :paragraph }
    context.paragraph = rest
    return passage
  }

  context.paragraph = Paragraph { line: start.line.number, text: start.line.text }
  if not start.is_in_listing() { context.prose = classify(start.line, above) }
  read_heading(edit context, lines, false)
}

// The context already has the first line.
fn read_heading(edit context: Context, lines: [Line], is_wrapped: Bool) -> Passage {
  from lines
  require lines.size > 0

  line = lines[0].number
  if hashed_title(lines[0]) is some(title) {
    return Passage { block: :heading(Heading { line, title }), size: 1 }
  }

  if lines.size == 1 or not context.is_underlined(lines[0], lines[1], is_wrapped) {
    return Passage { block: none, size: 1 }
  }

  context.prose = :other
  Passage { block: :heading(Heading { line, title: lines[0].text.trim() }), size: 2 }
}

// Whether the line is more of the paragraph above. It may be indented, or leave out the margin.
fn Context.wraps_onto(self, start: Start, lines: [Line]) -> Bool {
  if @prose is not :paragraph { return false }
  if start.is_code {
    return @paragraph.has_open_comment() and has_comment_end(lines)
  }

  if begins_fence_or_comment(start.line) { return false }
  opened = start.margin.get(start.depth) else return classify(start.line, @prose) is :paragraph
  opened is :indented(_)
}

// A comment that begins in a paragraph has to end there, or it's only text.
fn has_comment_end(lines: [Line]) -> Bool {
  for line in lines {
    if line.text.is_blank() or begins_fence_or_comment(line) { break }
    if line.text.contains(comment_closing) { return true }
  }

  false
}

fn begins_fence_or_comment(line: Line) -> Bool {
  opening_fence(line) is not none or after_opening(line.text) is not none
}

// Below a quote or an item, and not in it, an underline is a horizontal rule.
fn Context.is_underlined(self, title: Line, below: Line, is_wrapped: Bool) -> Bool {
  @prose is :paragraph
    and open_container(title, is_wrapped) is none
    and is_underline(below)
    and without_margin(below, @margin).1 == @margin.size
}
