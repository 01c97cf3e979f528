// What an update did with each failed example.

import ./line { LineNumber }

// Why a failed example was left as it was, which is the first of these that applies.
pub table Reason | message: Str {
  blocked        | "blocked by setup"
  not_named      | "not named"
  broken         | "broken by an earlier example"
  after_failure  | "after a failure that was left, which may be the cause"
  after_skip     | "after a skip, whose effect it may need"
  kind_changed   | "its kind changed, from output to an error or the reverse"
  wildcard       | "its wildcards can't be kept"
  unsteady       | "unsteady, since its reply changes from run to run"
  unwritable     | "unwritable, since the manual would then be misread"
}

pub type Decision = updated | left(Reason)

// The lines are the prompt's, in the old text and the new.
pub data Change { old_line: LineNumber, new_line: LineNumber, decision: Decision }

// There's one change for each failed example, in the document's order.
pub data Update { text: Text, changes: List<Change> }

// Writes a line for each failed example, and then the counts. The line numbers are the new text's,
// so that they can be named in the next update.
pub fn Update.describe(self, name: Str) -> Text {
  var text = ""
  for change in @changes {
    match change.decision {
      :updated => text.add("{name}:{change.new_line}: updated\n")
      :left(reason) => text.add("{name}:{change.new_line}: left: {reason.message}\n")
    }
  }

  updated = @changes.count(change => change.decision is :updated)
  text.add("{name}: {updated} updated, {@changes.size - updated} left")
  text
}

// A line that was named for an update, and doesn't have an example's prompt.
pub data NotAnExample { line: Int }

NotAnExample is Shown {
  fn text(self) -> Text { "line {@line} isn't an example's prompt" }
}
