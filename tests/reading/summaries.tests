// Says what is read from a manual, for the tests in this folder.

import doc_examples { InvalidDocument, Role, Syntax, extract }
import ../shell { Shell }

// Each example's input and reply.
pub fn exchanges(lines: [Str], syntax: Syntax = Syntax {}) -> List<(Text, Text)> {
  examples = extract(lines.join("\n"), syntax).examples()
  examples.map(example => (example.input, copy example.expected.reply.content()))
}

pub fn roles(lines: [Str]) -> List<Role> {
  extract(lines.join("\n")).examples().map(example => example.role)
}

pub fn titles(lines: [Str]) -> List<Text> {
  extract(lines.join("\n")).sections[1..].map(section => section.title)
}

// Returns the text of the refusal, if there is one, and expects that no session started before it.
pub fn refusal(lines: [Str], syntax: Syntax = Syntax {}) -> Text? {
  var shell = Shell {}
  _ = shell.check(lines.join("\n"), syntax) catch InvalidDocument(problem) {
    expect shell.started == 0
    return "{problem}"
  }

  none
}
