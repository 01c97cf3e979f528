// Splits the first line of a passage into its margin and its text.

import ./line { Line }
import ./margin { Container, is_indented, open_container, without_margin }
import ./syntax { Syntax }

// The first `depth` containers of the margin were already open, and `line` is what follows all of
// them. If it `is_code`, that's the first prompt of an indented block.
pub data Start { margin: List<Container>, depth: Size, line: Line, is_code: Bool }

// `open` has the quotes and items that the lines above have left open.
pub fn split_margin(
  whole: Line,
  open: [Container],
  is_below_paragraph: Bool,
  syntax: Syntax,
) -> Start {
  from whole

  claim result.line.is_part_of(whole)

  (rest, depth) = without_margin(whole, open)
  var margin = copy open[..depth], line = rest
  var is_in_paragraph = is_below_paragraph and depth == open.size
  while not begins_code(line, whole, syntax) {
    decreases line.text.size

    opened = open_container(line, is_in_paragraph)
    (container, inner) = opened else return Start { margin, depth, line, is_code: false }
    margin.push(container)
    (line, is_in_paragraph) = (inner, false)
  }

  Start { margin, depth, line, is_code: true }
}

// The containers that it leaves open. What's indented may be code, so the marks in that don't
// affect later passages.
pub fn Start.open_margin(self) -> [Container] {
  @margin.first_items(@margin.find_where(container => container is :indented(_)) else @margin.size)
}

pub fn Start.is_in_listing(self) -> Bool { @open_margin().size < @margin.size }

// Whether the line has a prompt that's indented as code. `inner` is the line without its margin.
pub fn begins_code(inner: Line, whole: Line, syntax: Syntax) -> Bool {
  if syntax.after_prompt(inner.text) is none { return false }

  // Authors forget that code in a list needs more than four spaces. Their examples still count,
  // unless the prompt could just as well begin a quote, a list or a heading.
  is_markup = syntax.prompt.trim() is ">" | "-" | "+" | "*" | "#"
  is_indented(inner)
    or (not is_markup and is_indented(whole) and syntax.after_prompt(whole.text) is not none)
}
