// Decides which examples a directive reaches.
//
// A skip waits for the next block of code in its section, past prose and setup, and covers that
// block's examples. A block in another language uses it up. Listings add three things to that:
// - One with no prompt is prose, so it never comes here as a block.
// - A session in one may be read as several blocks, of which the first names the listing. A skip
//   that covers that block covers the rest of the listing too.
// - A directive in one may only be on show, so it's refused unless it reaches an example there.

import ./block { Block, Directive }
import ./document { Role }
import ./invalid { InvalidDocument }
import ./line { LineNumber, is_consecutive }
import ./listing { Listing }
import ./syntax { Syntax }
import ./transcript { Exchange, read_exchanges }

data Skip { line: LineNumber, reason: Text }

data SkippedListing { listing: Listing, reason: Text }

// The skips that are still in force, at some point on the way down the document.
pub type Skips { waiting: Skip?, begun: SkippedListing? }

pub fn Skips.new() -> Skips { Skips { waiting: none, begun: none } }

pub fn Skips.add(edit self, line: LineNumber, take reason: Text) fails InvalidDocument {
  @refuse_waiting()
  @waiting = Skip { line, reason }
}

// Returns the role of the examples in the next block of code, which may name a listing.
pub fn Skips.enter_code(edit self, examples: [Exchange], listing: Listing?) -> Role
    fails InvalidDocument {
  first = examples.first() else {
    @refuse_waiting()
    return :example
  }

  if @waiting.take() is some(skip) {
    if listing is some(rest) {
      @begun = SkippedListing { listing: rest, reason: skip.reason }
    }

    return :skipped(skip.reason)
  }

  skipped = @begun else return :example
  if skipped.listing.reaches(first.line) { :skipped(skipped.reason) } else { :example }
}

pub fn Skips.pass_other_language(edit self) { @waiting = none }

// This is for the places that no skip reaches past, such as the end of a section.
pub fn Skips.refuse_waiting(self) fails InvalidDocument {
  if @waiting is some(skip) {
    fail InvalidDocument { line: skip.line, mistake: :nothing_to_skip }
  }
}

// Refuses the first directive in a listing that has no example after it there.
pub fn refuse_shown_directives(blocks: [Block], syntax: Syntax) fails InvalidDocument {
  proved require every block in blocks { is_consecutive(block.lines()) }

  // If an example is in time for the first of several directives, it's in time for them all.
  var waiting: read Directive? = none
  for block in blocks {
    if waiting?.listing is some(listing) {
      :code(code) = block else continue
      examples = read_exchanges(code.lines, syntax)
      first = examples.first() else continue
      if not listing.reaches(first.line) { break }
      waiting = none
    } else if block is :directive(directive) and directive.listing is not none {
      waiting = directive
    }
  }

  if waiting is some(directive) {
    fail InvalidDocument { line: directive.opening_line, mistake: :directive_in_code }
  }
}
