// Writes a manual's new text, and only returns it once it reads back as it was meant to.

import ./changes { Change, Decision, NotAnExample, Update }
import ./document { Document, Step, extract }
import ./draft { Draft }
import ./invalid { InvalidDocument }
import ./layout { apply, find_layouts }
import ./line { LineNumber }
import ./plan { Planner }
import ./report { Finding }
import ./revision { Replies, differs_only_in, is_as_meant, is_revision }
import ./rules { are_allowed, is_faithful, is_faithful_step }
import ./runner { Run }
import ./syntax { Syntax }

pub fn refuse_other_lines(document: Document, named: [Int]) fails NotAnExample {
  prompts = Set.of(document.examples().map(example => Int(example.line)))
  if named.first_where(line => not prompts.has(line)) is some(line) { fail NotAnExample { line } }
}

// The document and the run are the manual's own.
pub fn revise(
  markdown: Str,
  syntax: Syntax,
  document: Document,
  run: Run,
  only: List<Int>?,
) -> Update fails InvalidDocument {
  claim if succeeds { are_allowed(result.changes, run.report.findings, only) }
  claim if succeeds {
    extract(result.text, syntax) returns revised
      and is_faithful(document, revised, result.changes, run.report.findings)
  }

  var planner = Planner {
    syntax,
    document,
    run,
    named: only.map(lines => Set.of(lines)),
    layouts: find_layouts(markdown, syntax),
  }

  loop {
    plan = planner.plan()
    if write(markdown, syntax, document, plan.drafts) is some((text, revised)) {
      changes = list_changes(run.report.findings, plan.decisions, revised)
      prove every step: Step, other: Step {
        if is_as_meant(step, other, replies_of(plan.drafts)) {
          is_faithful_step(step, other, changes, run.report.findings)
        }
      }

      return Update { text, changes }
    }

    // Leaving an example can change what becomes of later ones, so this finds just one.
    culprit = List
      .filled_by(plan.drafts.size, at => at)
      .partition_point(at => write(markdown, syntax, document, plan.drafts[..at + 1]) is not none)
    planner.misread.add(plan.drafts[culprit].0)
  }
}

fn list_changes(findings: [Finding], decisions: [Decision?], revised: Document) -> List<Change> {
  claim findings.size <= decisions.size
  claim every change in result {
    any at, finding in findings {
      finding.example.line == change.old_line and decisions[at] == change.decision
    }
  }

  claim every at, finding in findings {
    if decisions[at] is some(decision) {
      any change in result {
        change.old_line == finding.example.line and change.decision == decision
      }
    }
  }

  moved = revised.examples()
  var changes = List<Change>()
  for at, finding in findings {
    decision = decisions[at] else continue
    changes.push(Change { old_line: finding.example.line, new_line: moved[at].line, decision })
  }

  changes
}

// Returns the new text and what's in it, unless it would be read as anything but what was meant.
fn write(
  markdown: Str,
  syntax: Syntax,
  document: Document,
  drafts: [(LineNumber, Draft)],
) -> (Text, Document)? {
  claim if result is some((text, revised)) {
    extract(text, syntax) returns found
      and identical(found, revised)
      and differs_only_in(document, revised, replies_of(drafts))
  }

  text = apply(markdown, drafts.flat_map(((_, draft)) => draft.splices))
  revised = extract(text, syntax) catch _ { return none }
  if is_revision(document, revised, replies_of(drafts)) { (text, revised) } else { none }
}

fn replies_of(drafts: [(LineNumber, Draft)]) -> Replies {
  claim every (line, _) in drafts { result.has(line) }
  claim every line, expected in result {
    any (drafted, draft) in drafts { drafted == line and draft.expected == expected }
  }

  var replies = Replies()
  for (line, draft) in drafts { replies[line] = draft.expected }
  replies
}
