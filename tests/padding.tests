// Prompts that have leading spaces of their own.

import doc_examples { Counts, Syntax, Update }
import ./shell { checked, updated }

test "a prompt's own four columns don't make the rest of the manual its reply" {
  pad = each("    ", "\t")
  syntax = Syntax { prompt: "{pad}>>> " }
  text = "# A\n\n{pad}>>> set a 1\n\nProse.\n\n# B\n\nMore prose.\n"
  sections = each<List<Text>?>(none, ["A"])
  expect updated(text, syntax, sections: sections) == Update { text, changes: [] }
  expect checked(text, syntax, sections).counts() == Counts { passed: 1, failed: 0, skipped: 0 }
  expect checked(text.replace("More prose.", "    >>> set b 2"), syntax).counts()
    == Counts { passed: 2, failed: 0, skipped: 0 }
}
