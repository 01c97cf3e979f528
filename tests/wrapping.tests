// Prose that wraps onto a line which looks like a list's item.

import doc_examples { Counts, Syntax }
import ./registers { causes }
import ./shell { checked, updated }

fn limits(wrapped: Str) -> Text {
  "The default limit is\n{wrapped}\n\n    > echo 10\n    99\n\nAlso:\n\n    > echo b\n    b\n"
}

test "a wrapped line that begins with a number doesn't hide the example below it" {
  (text, syntax) = (limits(each("10. For example:", "2) here:")), Syntax { prompt: "> " })
  report = checked(text, syntax)
  expect report.counts() == Counts { passed: 1, failed: 1, skipped: 0 }
  expect causes(report) == [(4, :outdated)]
  expect updated(text, syntax).text == text.replace("99", "10")
}

test "but the number 1 begins a list, so what's below it is a quote" {
  expect checked(limits("1. For example:"), Syntax { prompt: "> " }).counts()
    == Counts { passed: 1, failed: 0, skipped: 0 }
}
