fn accepts(written: Reply, actual: Reply) -> Bool {
  Expected(written, "*").accepts(actual.tidied())
}

fn output_fits(written: Str, actual: Str) -> Bool { accepts(:output(written), :output(actual)) }

test "without a wildcard, the whole reply has to be the same" {
  expect output_fits("12", "12") and output_fits("", "")
  expect not output_fits("12", each("", "1", "123", "012", " 12", "12\n3"))
}

test "a wildcard stands for any text, even none or several lines" {
  expect output_fits("took * ms", each("took 5 ms", "took  ms", "took 1\n2 ms", "took é ms"))
  expect not output_fits("took * ms", each("took 5 s", "it took 5 ms", "took ms"))
}

test "so does one that comes after a space, where the tool's line ends" {
  expect output_fits("name: *", each("name: ", "name: \n  Ada"))
  expect output_fits("name: *\nage: 3", "name: \nage: 3")
  expect not output_fits("name: *", "name:Ada")
}

test "the text around a wildcard can't overlap" {
  expect not output_fits("ab*ba", "aba")
  expect not output_fits("*ab*b", "ab")
}

test "line endings, trailing spaces and blank lines at either end are ignored" {
  expect output_fits("a\n\n  b", "\na \r\n\t\r\n  b\n\n")
  expect not output_fits("a\n\n  b", each("a\n  b", "a\n\nb"))
}

test "a wildcard that ends in a space only needs it beside other text" {
  expect Expected(:output("a\n*\nb* c"), "* ").accepts(:output("a\n1\n2\nb3c"))
  expect not Expected(:output("2*3"), "* ").accepts(:output("2+3"))
}

test "a byte order mark is part of a reply" {
  expect not output_fits("a", "\u{feff}a") and not output_fits("\u{feff}a", "a")
}

test "an error and output never pass for each other" {
  expect accepts(:error(" no * here"), :error("no table here"))
  expect not accepts(:error("no table"), :error("no column"))
  expect not accepts(:output("*"), :error("oops"))
  expect not accepts(:error("*"), :output("oops"))
}

// Tries every length for every wildcard.
fn fits_slowly(pattern: [u8], text: [u8]) -> Bool {
  if pattern.is_empty() { return text.is_empty() }
  if pattern[0] != '*' {
    return text.first() == pattern[0] and fits_slowly(pattern[1..], text[1..])
  }

  fits_slowly(pattern[1..], text) or (not text.is_empty() and fits_slowly(pattern, text[1..]))
}

fn every_text(letters: [Str], longest: Int) -> List<Text> {
  var texts: List<Text> = [""]
  for _ in 0..longest {
    texts = texts.flat_map(text => letters.map(letter => text + letter))
    texts.push("")
  }

  texts
}

test "every short pattern agrees with a search that backtracks" {
  texts = every_text(["a", "b"], 6)
  for pattern in every_text(["a", "b", "*"], 5) {
    for text in texts {
      expect output_fits(pattern, text) == fits_slowly(pattern, text)
    }
  }
}

test "a reply is accepted exactly if it looks like the manual's with the wildcards filled in" {
  is_error = each(false, true)

  // Output's indentation counts, so a wildcard mustn't turn that into a blank first line.
  texts = every_text(["a", " ", "\n"], 7)
    .filter(text => is_error or text.is_blank() or not text.cut('\n').0.is_blank())
  for written in every_text(["a", " ", "\n", "*"], 4) {
    expected = Expected(reply_of(is_error, written), "*")
    pattern = expected.reply.content()

    // NOTES.md has another rule for a first or last line that's only a wildcard.
    lines = pattern.lines()
    if lines.size > 1 and not (lines[0].has('a') and lines[lines.size - 1].has('a')) { continue }

    filled = texts.filter(text => fits_slowly(pattern, text))
    looks = Set.of(filled.map(text => copy reply_of(is_error, text).tidied().content()))
    for text in filled + every_text(["a", " ", "\n"], 3) {
      actual = reply_of(is_error, text).tidied()
      expect expected.accepts(actual) == looks.has(actual.content())
    }
  }
}

fn reply_of(is_error: Bool, text: Str) -> Reply {
  if is_error { :error(text) } else { :output(text) }
}

// Goes through the text a character at a time, holding whitespace back until something follows it.
fn tidy_slowly(text: Str) -> Text {
  var tidy_text = "", line_breaks = 0, spaces = ""
  for letter in text.chars {
    match letter {
      '\n' => {
        line_breaks += 1
        spaces.clear()
      }
      ' ' | '\t' | '\r' => spaces.push_char(letter)
      else => {
        if not tidy_text.is_empty() { tidy_text.add("\n".repeat(line_breaks)) }
        tidy_text.add("{spaces}{letter}")
        line_breaks = 0
        spaces.clear()
      }
    }
  }

  tidy_text
}

test "tidying any short reply drops just the whitespace that can't be seen" {
  for text in every_text(["a", " ", "\t", "\r", "\n", "\u{feff}"], 5) {
    expect Reply.output(text).tidied() == :output(tidy_slowly(text))
    expect Reply.error(text).tidied() == :error(tidy_slowly(text).trim_start())
  }
}
