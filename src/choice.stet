// Which of a document's sections a check or an update is about.

import ./document { Document, Step }
import ./line { LineNumber }

// A list of titles is refused where a slip in it could give a check that passes.
pub type InvalidChoice =
  | no_titles
  // The list's first title that no section with an example has.
  | no_examples(Text)

InvalidChoice is Shown {
  fn text(self) -> Text {
    match self {
      :no_titles => "the list of sections is empty"
      :no_examples(title) => "no section with the title '{title}' has an example"
    }
  }
}

// A list of titles chooses some steps, which are known by their lines.
pub type Choice = everything | steps(Set<LineNumber>)

pub fn choose(document: Document, titles: List<Text>?) -> Choice fails InvalidChoice {
  listed = titles else return :everything
  if listed.is_empty() { fail :no_titles }

  var with_examples = Set<Text>()
  for section in document.sections {
    if section.steps.any(step => step.role is not :setup) { with_examples.add(section.title) }
  }

  if listed.first_where(title => not with_examples.has(title)) is some(title) {
    fail :no_examples(title)
  }

  wanted = Set.of(listed)
  var lines = Set<LineNumber>()
  for section in document.sections {
    if not wanted.has(section.title) { continue }
    for step in section.steps { lines.add(step.line) }
  }

  :steps(lines)
}

pub fn Choice.has(self, step: Step) -> Bool {
  match self {
    :everything => true
    :steps(lines) => lines.has(step.line)
  }
}

// Whether the step is to be run for its own sake, and not just for what it leaves to later ones.
pub fn Choice.checks(self, step: Step) -> Bool { step.role is not :skipped(_) and @has(step) }

// Whether the step is a chosen example that isn't skipped.
pub fn Choice.has_example(self, step: Step) -> Bool { step.role is :example and @has(step) }
