// Decides which failed examples to update, and writes the manual's new text.

import ./changes { Change, Decision, NotAnExample, Reason, Update }
import ./document { Document, Step, extract }
import ./draft { Draft, draft_reply }
import ./invalid { InvalidDocument }
import ./layout { Layout, apply, find_layouts }
import ./line { LineNumber }
import ./reply { Expected }
import ./report { Failure, Finding }
import ./rules { are_allowed, is_faithful, is_faithful_step, keeps_its_ends }
import ./runner { Run }
import ./syntax { Syntax }

type Updater {
  markdown: Str,
  syntax: Syntax,
  document: read Document,
  run: read Run,
  named: Set<Int>?,
  layouts: Map<LineNumber, Layout>,
  // The examples whose drafts were tried, and didn't read back in the whole manual.
  misread: Set<LineNumber> = Set(),
}

// What there is above an example, in its section and those that it continues.
data History { has_left_failure: Bool = false, has_skip: Bool = false }

// There's a decision for each finding, which is none unless the example failed.
data Plan { decisions: List<Decision?> = [], drafts: List<(LineNumber, Draft)> = [] }

pub fn refuse_other_lines(document: Document, named: [Int]) fails NotAnExample {
  prompts = Set.of(document.examples().map(example => Int(example.line)))
  if named.first_where(line => not prompts.has(line)) is some(line) { fail NotAnExample { line } }
}

// The document and the run are the manual's own.
pub fn revise(
  markdown: Str,
  syntax: Syntax,
  document: Document,
  run: Run,
  only: List<Int>?,
) -> Update fails InvalidDocument {
  claim if succeeds { are_allowed(result.changes, run.report.findings, only) }
  claim if succeeds {
    extract(result.text, syntax) returns revised
      and is_faithful(document, revised, result.changes, run.report.findings)
  }

  var updater = Updater {
    markdown,
    syntax,
    document,
    run,
    named: only.map(lines => Set.of(lines)),
    layouts: find_layouts(markdown, syntax),
  }

  loop {
    plan = updater.plan()
    if updater.write(plan.drafts) is some((text, revised)) {
      changes = list_changes(run.report.findings, plan.decisions, revised)
      prove every step: Step, other: Step {
        if is_as_meant(step, other, replies_of(plan.drafts)) {
          is_faithful_step(step, other, changes, run.report.findings)
        }
      }

      return Update { text, changes }
    }

    // Leaving an example can change what becomes of later ones, so this finds just one.
    culprit = List
      .filled_by(plan.drafts.size, at => at)
      .partition_point(at => updater.write(plan.drafts[..at + 1]) is not none)
    updater.misread.add(plan.drafts[culprit].0)
  }
}

fn list_changes(findings: [Finding], decisions: [Decision?], revised: Document) -> List<Change> {
  claim findings.size <= decisions.size
  claim every change in result {
    any at, finding in findings {
      finding.example.line == change.old_line and decisions[at] == change.decision
    }
  }

  claim every at, finding in findings {
    if decisions[at] is some(decision) {
      any change in result {
        change.old_line == finding.example.line and change.decision == decision
      }
    }
  }

  moved = revised.examples()
  var changes = List<Change>()
  for at, finding in findings {
    decision = decisions[at] else continue
    changes.push(Change { old_line: finding.example.line, new_line: moved[at].line, decision })
  }

  changes
}

// Whether each decision is one that its finding may have, and just the updated examples have
// drafts.
spec fn Plan.is_sound(self, findings: [Finding], named: Set<Int>?) -> Bool {
  @decisions.size <= findings.size
    and (every at, decision in @decisions {
      is_fit(findings[at], decision, named)
        and if decision == :updated {
          any (line, _) in @drafts { line == findings[at].example.line }
        }
    })
    and every (line, draft) in @drafts {
      any at, decision in @decisions {
        decision == :updated and findings[at].example.line == line and mends(draft, findings[at])
      }
    }
}

spec fn is_fit(finding: Finding, decision: Decision?, named: Set<Int>?) -> Bool {
  (decision is not none) == (finding.outcome is :failed(_))
    and if decision == :updated {
      finding.outcome is :failed(failure)
        and failure.cause is not :blocked_by_setup(_)
        and if named is some(lines) {
          lines.has(finding.example.line)
        } else {
          failure.cause is not :broken_by(_)
        }
    }
}

spec fn mends(draft: Draft, finding: Finding) -> Bool {
  finding.outcome is :failed(failure)
    and draft.expected.accepts(failure.reply)
    and keeps_its_ends(finding.example.expected, draft.expected)
}

fn Updater.plan(self) -> Plan {
  claim result.is_sound(@run.report.findings, @named)

  var plan = Plan {}, histories = List<History>()
  for section in @document.sections {
    invariant plan.is_sound(@run.report.findings, @named)

    var history = section.continues.map(earlier => histories[earlier]) else History {}
    for _ in 0..section.steps.count(step => step.role is not :setup) {
      finding = @run.report.findings[plan.decisions.size]
      decision = @decide(edit plan.drafts, finding, history)
      plan.decisions.push(decision)
      if decision is some(:left(_)) { history.has_left_failure = true }

      // An example outside the choice is counted as skipped, but it ran if a chosen one follows it.
      if @run.failed_outside.has(finding.example.line) { history.has_left_failure = true }
      if finding.example.role is :skipped(_) { history.has_skip = true }
    }

    histories.push(history)
  }

  plan
}

// Adds the example's draft, if it's to be updated.
fn Updater.decide(
  self,
  edit drafts: List<(LineNumber, Draft)>,
  finding: Finding,
  history: History,
) -> Decision? {
  claim is_fit(finding, result, @named)
  claim if result == :updated {
    drafts.last() is some((line, draft))
      and drafts[..drafts.size - 1] == old drafts
      and line == finding.example.line
      and mends(draft, finding)
  } else {
    drafts == old drafts
  }

  :failed(failure) = finding.outcome else return none
  (line, before) = (finding.example.line, finding.example.expected)
  if failure.cause is :blocked_by_setup(_) { return :left(:blocked) }
  if @named is some(lines) {
    if not lines.has(line) { return :left(:not_named) }
  } else if reason_to_distrust(before, failure, history) is some(reason) {
    return :left(reason)
  }

  draft = draft_reply(before, @layouts[line], failure.reply, @syntax) else return :left(:wildcard)
  if @run.second_replies.get(line) is some(again) and not draft.expected.accepts(again) {
    return :left(:unsteady)
  }

  if not draft.expected.accepts(failure.reply) or not @may_write(finding.example, draft) {
    return :left(:unwritable)
  }

  drafts.push((line, draft))
  :updated
}

// Each draft that gets past this and is misread costs several readings of the whole manual. That
// takes something outside the example, such as a comment that's open above it.
fn Updater.may_write(self, example: Step, draft: Draft) -> Bool {
  claim if result { keeps_its_ends(example.expected, draft.expected) }

  (before, after) = (example.expected, draft.expected)
  found = @layouts[example.line].read_back(draft.splices, @syntax) else return false
  found.input == example.input
    and found.reply == after.reply
    and after.wildcard_count() == before.wildcard_count()
    and not gains_wild_end(before, after)
    and not @misread.has(example.line)
}

// A draft's lines are already chosen to avoid this, but that search is only tested. The claim on
// `update` about a reply's ends rests on this check of its answer.
fn gains_wild_end(before: Expected, after: Expected) -> Bool {
  (after.begins_with_wildcard() and not before.begins_with_wildcard())
    or (after.ends_with_wildcard() and not before.ends_with_wildcard())
}

// Says why the tool's reply may not be the one that the manual should have, if nobody has looked.
fn reason_to_distrust(before: Expected, failure: Failure, history: History) -> Reason? {
  if failure.cause is :broken_by(_) { return :broken }
  if failure.cause is not :outdated and history.has_left_failure { return :after_failure }
  if history.has_skip { return :after_skip }
  if (before.reply is :error(_)) != (failure.reply is :error(_)) { return :kind_changed }
  none
}

// Returns the new text and what's in it, unless it would be read as anything but what was meant.
fn Updater.write(self, drafts: [(LineNumber, Draft)]) -> (Text, Document)? {
  claim if result is some((text, revised)) {
    extract(text, @syntax) returns found
      and identical(found, revised)
      and differs_only_in(@document, revised, replies_of(drafts))
  }

  text = apply(@markdown, drafts.flat_map(((_, draft)) => draft.splices))
  revised = extract(text, @syntax) catch _ { return none }
  if is_revision(@document, revised, replies_of(drafts)) { (text, revised) } else { none }
}

// What examples are meant to expect, by their old lines.
type Replies = Map<LineNumber, Expected>

fn replies_of(drafts: [(LineNumber, Draft)]) -> Replies {
  claim every (line, _) in drafts { result.has(line) }
  claim every line, expected in result {
    any (drafted, draft) in drafts { drafted == line and draft.expected == expected }
  }

  var replies = Replies()
  for (line, draft) in drafts { replies[line] = draft.expected }
  replies
}

// Whether the two differ only in their lines, and in these replies.
fn is_revision(document: Document, revised: Document, meant: Replies) -> Bool {
  claim result == differs_only_in(document, revised, meant)

  if revised.sections.size != document.sections.size { return false }
  for at, section in document.sections {
    other = revised.sections[at]
    if other.title != section.title or other.continues != section.continues { return false }
    if not are_revised_steps(section.steps, other.steps, meant) { return false }
  }

  true
}

fn are_revised_steps(steps: [Step], revised: [Step], meant: Replies) -> Bool {
  claim result
    == (revised.size == steps.size
      and every at, step in steps { is_as_meant(step, revised[at], meant) })

  if revised.size != steps.size { return false }
  for at, step in steps {
    other = revised[at]
    if other.role != step.role or other.input != step.input { return false }
    if other.expected != (meant.get(step.line) else step.expected) { return false }
  }

  true
}

spec fn differs_only_in(document: Document, revised: Document, meant: Replies) -> Bool {
  revised.sections.size == document.sections.size and every at, section in document.sections {
    revised.sections[at].title == section.title
      and revised.sections[at].continues == section.continues
      and revised.sections[at].steps.size == section.steps.size
      and every index, step in section.steps {
        is_as_meant(step, revised.sections[at].steps[index], meant)
      }
  }
}

spec fn is_as_meant(step: Step, revised: Step, meant: Replies) -> Bool {
  revised.role == step.role
    and revised.input == step.input
    and revised.expected == (meant.get(step.line) else step.expected)
}
