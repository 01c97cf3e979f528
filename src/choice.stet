// Which of a document's sections a check or an update is about.

import ./document { Document, Section, Step }
import ./line { LineNumber }
import ./rules { has_examples, is_called_for, is_chosen, is_free_of_slips, serves }

// A list of titles is refused where a slip in it could give a check that passes.
pub type InvalidChoice =
  | no_titles
  // The list's first title that no section with an example has.
  | no_examples(Text)

InvalidChoice is Shown {
  fn text(self) -> Text {
    match self {
      :no_titles => "the list of sections is empty"
      :no_examples(title) => "no section with the title '{title}' has an example"
    }
  }
}

// A list of titles chooses some steps, which are known by their lines.
//
// Having no list isn't the same as listing every title. A list asks for no more runs than its steps
// need, which the two `calls_for` methods decide. Without one, a session ends with each section
// that no other continues, and is rerun like any other. So the tool may be called more often, and a
// shared example may count in another session. Nor can a list name a title that has only setup.
pub type Choice = everything | steps(Set<LineNumber>)

pub fn choose(document: Document, titles: List<Text>?) -> Choice fails InvalidChoice {
  claim succeeds == is_free_of_slips(document, titles)
  claim if fails :no_examples(refused) {
    titles is some(list) and any at, title in list {
      title == refused
        and not has_examples(document, title)
        and every earlier in list[..at] { has_examples(document, earlier) }
    }
  }

  claim if succeeds {
    every step: Step {
      if document.has(step) { result.has(step) == is_chosen(document, titles, step) }
    }
  }

  claim if succeeds {
    every script: List<Step> {
      if serves(document, result, script) { is_called_for(document, titles, script) }
    }
  }

  listed = titles else return :everything
  if listed.is_empty() { fail :no_titles }

  known = titles_with_examples(document)
  if listed.first_where(title => not known.has(title)) is some(title) { fail :no_examples(title) }

  :steps(lines_under(document, Set.of(listed)))
}

fn titles_with_examples(document: Document) -> Set<Text> {
  claim every title: Text { result.has(title) == has_examples(document, title) }

  var titles = Set<Text>()
  for section in document.sections {
    if section.steps.any(step => step.role is not :setup) { titles.add(section.title) }
  }

  titles
}

fn lines_under(document: Document, titles: Set<Text>) -> Set<LineNumber> {
  claim every section in document.sections, step in section.steps {
    result.has(step.line) == titles.has(section.title)
  }

  var lines = Set<LineNumber>()
  for at, section in document.sections {
    invariant every index, other in document.sections {
      every step in other.steps {
        lines.has(step.line) == (index < at and titles.has(other.title))
      }
    }

    if titles.has(section.title) { lines.extend(section.steps.map(step => step.line)) }
  }

  lines
}

pub fn Choice.has(self, step: Step) -> Bool {
  match self {
    :everything => true
    :steps(lines) => lines.has(step.line)
  }
}

// Whether the step is to be run for its own sake, and not just for what it leaves to later ones.
pub fn Choice.checks(self, step: Step) -> Bool { step.role is not :skipped(_) and @has(step) }

// Whether the step is a chosen example that isn't skipped.
pub fn Choice.has_example(self, step: Step) -> Bool { step.role is :example and @has(step) }

// Whether a session ends with this section, if no later one has it.
pub fn Choice.calls_for_session(self, section: Section) -> Bool {
  self is :everything or section.steps.any(step => @checks(step))
}

// Whether a session is rerun. Its new steps are those that no earlier session had. Reruns only
// explain examples, so a list asks for none where it's just setup that is new.
pub fn Choice.calls_for_reruns(self, script: [Step], is_new: pure fn(Step) -> Bool) -> Bool {
  self is :everything or script.any(step => @has_example(step) and is_new(step))
}
