// The parts of a Markdown document that matter to examples.

import ./fence { is_closing_fence }
import ./line { Line, LineNumber, is_consecutive }
import ./listing { Listing }
import ./margin { Container, is_indented, without_margin }

pub type Block = heading(Heading) | code(Code) | other_language | directive(Directive)

pub data Heading { line: LineNumber, title: Str }

pub data Code {
  // These have lost the frame's margin.
  lines: List<Line>,
  frame: Frame,
  // If its fence may only be a banner's underline, it may be just a part of the session that's
  // shown in this listing.
  listing: Listing? = none,
}

// What's around a block of code. `indent` and `marks` are those of its fence, if it has one.
pub data Frame {
  margin: List<Container>,
  indent: Int = 0,
  marks: Str? = none,
  // Whether its text has to be four columns in, from the margin or from the page's edge.
  needs_indent: Bool = false,
}

// Returns what the block would have of a line, or none if the line would end it.
pub fn Frame.inner(self, line: Line) -> Line? {
  from line

  claim if result is some(content) { content.is_part_of(line) }

  (inner, depth) = without_margin(line, @margin)
  if depth < @margin.size { return none }
  if @needs_indent and not (is_indented(inner) or is_indented(line) or inner.text.is_blank()) {
    return none
  }

  content = inner.outdented(@indent)
  if @marks is some(marks) and is_closing_fence(content, marks) { none } else { content }
}

// A comment that begins with "examples:".
pub data Directive {
  opening_line: LineNumber,
  // The line that has "examples:", and the rest of that line.
  line: LineNumber,
  command: Str,
  body: List<Line>,
  // The listing that it's in, if it's indented as code.
  listing: Listing?,
}

// The lines of a block that may have prompts.
pub spec fn Block.lines(self) -> [Line] {
  match self {
    :code(code) => code.lines
    :directive(directive) => directive.body
    :heading(_) | :other_language => []
  }
}

// Some lines that are read together, and the block that they make, unless it's of no interest.
pub data Passage { block: Block?, size: Int }

// Whether it takes at least the first of these lines, and its block has only lines that it takes.
pub spec fn Passage.is_start_of(self, lines: [Line]) -> Bool {
  1 <= @size <= lines.size
    and if @block is some(block) { is_part_of(block.lines(), lines[..@size]) }
}

// Whether these are neighboring lines of the source, in order.
spec fn is_part_of(part: [Line], source: [Line]) -> Bool {
  is_consecutive(part) and every line in part {
    source.size > 0
      and source[0].number <= line.number < source[0].number + source.size
      and source[line.number - source[0].number].text.bytes.contains(line.text)
  }
}
