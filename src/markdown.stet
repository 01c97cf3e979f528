// Goes down a Markdown document, and hands each passage to the module that reads its kind.

import ./block { Block, Passage }
import ./comment { Comment, after_opening, read_comment }
import ./fence { opening_fence, read_fence }
import ./indented { read_indented_code }
import ./invalid { InvalidDocument }
import ./line { Line, is_consecutive, is_on_line }
import ./listing { ListingFinder }
import ./margin { Container }
import ./prose { Prose }
import ./start { split_margin }
import ./syntax { Syntax }

// The quotes and items that the lines so far have left open, and any prose that they end with.
data Reader {
  margin: List<Container> = [],
  prose: Prose = Prose(),
  listings: ListingFinder = ListingFinder {},
}

pub fn read_blocks(markdown: Str, syntax: Syntax) -> List<Block> fails InvalidDocument {
  claim if succeeds {
    every block in result { is_consecutive(block.lines()) }
  }

  claim if succeeds {
    every block in result {
      every line in block.lines() { is_on_line(markdown.lines(), line.number, line.text) }
    }
  }

  // No line is read twice.
  claim if succeeds {
    every later in 0..result.size, earlier in 0..later {
      every above in result[earlier].lines(), below in result[later].lines() {
        above.number < below.number
      }
    }
  }

  lines = numbered_lines(markdown)
  var blocks = List<Block>(), reader = Reader {}, at = 0
  while at < lines.size {
    decreases lines.size - at
    invariant every block in blocks {
      every line in block.lines() { line.number <= at }
    }

    passage = reader.read_passage(lines[at..], syntax)
    at += passage.size
    if take passage.block is some(block) { blocks.push(block) }
  }

  reader.prose.refuse_directives()
  blocks
}

fn numbered_lines(markdown: Str) -> List<Line> {
  claim result.size == markdown.lines().size
  claim every at, line in result { line.number == at + 1 and line.text == markdown.lines()[at] }

  var lines = List<Line>()
  for index, text in markdown.lines() { lines.push(Line { number: index + 1, text }) }
  lines
}

// Reads the passage that the lines begin with.
fn Reader.read_passage(edit self, lines: [Line], syntax: Syntax) -> Passage fails InvalidDocument {
  from lines, syntax
  require lines.size > 0
  proved require is_consecutive(lines)

  claim if succeeds { result.is_start_of(lines) }

  start = split_margin(lines[0], @margin, @prose.is_paragraph(), syntax)
  if @prose.wraps_onto(start, lines) {
    @prose.add_wrapped(start.line)
    return @prose.read_heading(lines, @margin)
  }

  above = replace(edit @prose, Prose())
  above.refuse_directives()
  @margin = start.open_margin()
  if start.is_code { return read_indented_code(lines, start, syntax) }

  if opening_fence(start.line) is some(fence) {
    return read_fence(lines, start, fence, above.has_text(), edit @listings, syntax)
  }

  if after_opening(start.line.text) is some(opening) {
    Comment { passage, rest } = read_comment(lines, start, opening, edit @listings)
    @prose = Prose.after_comment(rest)
    return passage
  }

  @prose = Prose.beginning_at(start, above)
  @prose.read_heading(lines, @margin)
}
