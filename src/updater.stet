// Decides which failed examples to update, and writes the manual's new text.

import ./changes { Change, Decision, NotAnExample, Reason, Update }
import ./document { Document, Step, extract }
import ./draft { Draft, draft_reply }
import ./invalid { InvalidDocument }
import ./layout { Layout, apply, find_layouts }
import ./line { LineNumber }
import ./reply { Expected }
import ./report { Failure, Finding }
import ./runner { Run }
import ./syntax { Syntax }

type Updater {
  markdown: Str,
  syntax: Syntax,
  document: read Document,
  run: read Run,
  named: Set<Int>?,
  layouts: Map<LineNumber, Layout>,
  // The examples whose drafts were tried, and didn't read back in the whole manual.
  misread: Set<LineNumber> = Set(),
}

// What there is above an example, in its section and those that it continues.
data History { has_left_failure: Bool = false, has_skip: Bool = false }

// There's a decision for each finding, which is none unless the example failed.
data Plan { decisions: List<Decision?> = [], drafts: List<(LineNumber, Draft)> = [] }

pub fn refuse_other_lines(document: Document, named: [Int]) fails NotAnExample {
  prompts = Set.of(document.examples().map(example => Int(example.line)))
  if named.first_where(line => not prompts.has(line)) is some(line) { fail NotAnExample { line } }
}

// The document and the run are the manual's own.
pub fn revise(
  markdown: Str,
  syntax: Syntax,
  document: Document,
  run: Run,
  only: List<Int>?,
) -> Update fails InvalidDocument {
  var updater = Updater {
    markdown,
    syntax,
    document,
    run,
    named: only.map(lines => Set.of(lines)),
    layouts: find_layouts(markdown, syntax),
  }

  loop {
    plan = updater.plan()
    if updater.write(plan.drafts) is some((text, revised)) {
      return Update { text, changes: list_changes(run.report.findings, plan.decisions, revised) }
    }

    // Leaving an example can change what becomes of later ones, so this finds just one.
    culprit = List
      .filled_by(plan.drafts.size, at => at)
      .partition_point(at => updater.write(plan.drafts[..at + 1]) is not none)
    updater.misread.add(plan.drafts[culprit].0)
  }
}

fn list_changes(findings: [Finding], decisions: [Decision?], revised: Document) -> List<Change> {
  moved = revised.examples()
  var changes = List<Change>()
  for at, finding in findings {
    decision = decisions[at] else continue
    changes.push(Change { old_line: finding.example.line, new_line: moved[at].line, decision })
  }

  changes
}

fn Updater.plan(self) -> Plan {
  var plan = Plan {}, histories = List<History>()
  for section in @document.sections {
    var history = section.continues.map(earlier => histories[earlier]) else History {}
    for _ in 0..section.steps.count(step => step.role is not :setup) {
      finding = @run.report.findings[plan.decisions.size]
      decision = @decide(edit plan.drafts, finding, history)
      plan.decisions.push(decision)
      if decision is some(:left(_)) { history.has_left_failure = true }
      if finding.outcome is :skipped { history.has_skip = true }
    }

    histories.push(history)
  }

  plan
}

// Adds the example's draft, if it's to be updated.
fn Updater.decide(
  self,
  edit drafts: List<(LineNumber, Draft)>,
  finding: Finding,
  history: History,
) -> Decision? {
  :failed(failure) = finding.outcome else return none
  (line, before) = (finding.example.line, finding.example.expected)
  if failure.cause is :blocked_by_setup(_) { return :left(:blocked) }
  if @named is some(lines) {
    if not lines.has(line) { return :left(:not_named) }
  } else if reason_to_distrust(before, failure, history) is some(reason) {
    return :left(reason)
  }

  draft = draft_reply(before, @layouts[line], failure.reply, @syntax) else return :left(:wildcard)
  if @run.second_replies.get(line) is some(again) and not draft.expected.accepts(again) {
    return :left(:unsteady)
  }

  if not @may_write(finding.example, draft) { return :left(:unwritable) }
  drafts.push((line, draft))
  :updated
}

// Each draft that gets past this and is misread costs several readings of the whole manual. That
// takes something outside the example, such as a comment that's open above it.
fn Updater.may_write(self, example: Step, draft: Draft) -> Bool {
  found = @layouts[example.line].read_back(draft.splices, @syntax) else return false
  found.input == example.input
    and found.reply == draft.expected.reply
    and draft.expected.wildcard_count() == example.expected.wildcard_count()
    and not @misread.has(example.line)
}

// Says why the tool's reply may not be the one that the manual should have, if nobody has looked.
fn reason_to_distrust(before: Expected, failure: Failure, history: History) -> Reason? {
  if failure.cause is :broken_by(_) { return :broken }
  if failure.cause is not :outdated and history.has_left_failure { return :after_failure }
  if history.has_skip { return :after_skip }
  if (before.reply is :error(_)) != (failure.reply is :error(_)) { return :kind_changed }
  none
}

// Returns the new text and what's in it, unless it would be read as anything but what was meant.
fn Updater.write(self, drafts: [(LineNumber, Draft)]) -> (Text, Document)? {
  text = apply(@markdown, drafts.flat_map(((_, draft)) => draft.splices))
  revised = extract(text, @syntax) catch _ { return none }
  meant = Map.of(drafts, ((line, draft)) => (line, draft.expected))
  if is_revision(@document, revised, meant) { (text, revised) } else { none }
}

// Whether the two differ only in their lines, and in these replies.
fn is_revision(document: Document, revised: Document, meant: Map<LineNumber, Expected>) -> Bool {
  if revised.sections.size != document.sections.size { return false }
  for at, section in document.sections {
    other = revised.sections[at]
    if other.title != section.title or other.continues != section.continues { return false }
    if not are_revised_steps(section.steps, other.steps, meant) { return false }
  }

  true
}

fn are_revised_steps(steps: [Step], revised: [Step], meant: Map<LineNumber, Expected>) -> Bool {
  if revised.size != steps.size { return false }
  for at, step in steps {
    other = revised[at]
    if other.role != step.role or other.input != step.input { return false }
    if other.expected != (meant.get(step.line) else step.expected) { return false }
  }

  true
}
