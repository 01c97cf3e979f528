// A listing is text that's indented as code: four columns in from its quote, its list item's text
// or the page's edge. It runs to the first text that isn't.
//
// Plain Markdown shows all of a listing as it's written, but other kinds indent the body of a note
// or a tab in the same way. So fences and comments are still read in one, and a single listing may
// be read as several blocks.

import ./line { Line }
import ./margin { without_margin }
import ./start { Start }

pub data Listing { last_line: Int }

// The line mustn't be above the listing.
pub fn Listing.reaches(self, line: Int) -> Bool { line <= @last_line }

// Remembers the latest listing, so that one with many blocks is measured just once.
pub data ListingFinder { latest: Listing? = none }

// Returns the listing that the lines start in, if there is one.
pub fn ListingFinder.find(edit self, lines: [Line], start: Start) -> Listing? {
  if not start.is_in_listing() { return none }
  if @latest is some(listing) and listing.reaches(start.line.number) { return listing }

  margin = start.margin[..start.open_margin().size + 1]
  below = lines[1..].find_where(line => without_margin(line, margin).1 < margin.size)
  @latest = Listing { last_line: start.line.number + (below else lines.size - 1) }
  @latest
}
