// Decides which failed examples to update, and drafts their new replies.

import ./changes { Decision, Reason }
import ./document { Document, Step }
import ./draft { Draft, draft_reply }
import ./layout { Layout }
import ./line { LineNumber }
import ./reply { Expected }
import ./report { Failure, Finding }
import ./rules { keeps_its_ends }
import ./runner { Run }
import ./syntax { Syntax }

pub data Planner {
  syntax: Syntax,
  document: read Document,
  run: read Run,
  named: Set<Int>?,
  layouts: Map<LineNumber, Layout>,
  // The examples whose drafts were tried, and didn't read back in the whole manual.
  misread: Set<LineNumber> = Set(),
}

// What there is above an example, in its section and those that it continues.
data History { has_left_failure: Bool = false, has_skip: Bool = false }

// There's a decision for each finding, which is none unless the example failed.
pub data Plan { decisions: List<Decision?> = [], drafts: List<(LineNumber, Draft)> = [] }

// Whether each decision is one that its finding may have, and just the updated examples have
// drafts.
pub spec fn Plan.is_sound(self, findings: [Finding], named: Set<Int>?) -> Bool {
  @decisions.size <= findings.size
    and (every at, decision in @decisions {
      is_fit(findings[at], decision, named)
        and if decision == :updated {
          any (line, _) in @drafts { line == findings[at].example.line }
        }
    })
    and every (line, draft) in @drafts {
      any at, decision in @decisions {
        decision == :updated and findings[at].example.line == line and mends(draft, findings[at])
      }
    }
}

spec fn is_fit(finding: Finding, decision: Decision?, named: Set<Int>?) -> Bool {
  (decision is not none) == (finding.outcome is :failed(_))
    and if decision == :updated {
      finding.outcome is :failed(failure)
        and failure.cause is not :blocked_by_setup(_)
        and if named is some(lines) {
          lines.has(finding.example.line)
        } else {
          failure.cause is not :broken_by(_)
        }
    }
}

spec fn mends(draft: Draft, finding: Finding) -> Bool {
  finding.outcome is :failed(failure)
    and draft.expected.accepts(failure.reply)
    and keeps_its_ends(finding.example.expected, draft.expected)
}

pub fn Planner.plan(self) -> Plan {
  claim result.is_sound(@run.report.findings, @named)

  var plan = Plan {}, histories = List<History>()

  // The findings are in the document's order, so each section has the next few, from `first` on.
  var first = 0
  for section in @document.sections {
    invariant plan.is_sound(@run.report.findings, @named) and plan.decisions.size == first

    end = first + section.steps.count(step => step.role is not :setup)
    var history = section.continues.map(earlier => histories[earlier]) else History {}
    for at in first..end {
      finding = @run.report.findings[at]
      decision = @decide(edit plan.drafts, finding, history)
      plan.decisions.push(decision)

      // A failure outside the choice has no decision, and is left too.
      if decision != :updated and @run.tally.has_failed(finding.example) {
        history.has_left_failure = true
      }

      if finding.example.role is :skipped(_) { history.has_skip = true }
    }

    histories.push(history)
    first = end
  }

  plan
}

// Adds the example's draft, if it's to be updated.
fn Planner.decide(
  self,
  edit drafts: List<(LineNumber, Draft)>,
  finding: Finding,
  history: History,
) -> Decision? {
  claim is_fit(finding, result, @named)
  claim if result == :updated {
    drafts.last() is some((line, draft))
      and drafts[..drafts.size - 1] == old drafts
      and line == finding.example.line
      and mends(draft, finding)
  } else {
    drafts == old drafts
  }

  :failed(failure) = finding.outcome else return none
  (line, before) = (finding.example.line, finding.example.expected)
  if failure.cause is :blocked_by_setup(_) { return :left(:blocked) }
  if @named is some(lines) {
    if not lines.has(line) { return :left(:not_named) }
  } else if reason_to_distrust(before, failure, history) is some(reason) {
    return :left(reason)
  }

  draft = draft_reply(before, @layouts[line], failure.reply, @syntax) else return :left(:wildcard)
  if @run.tally.second_replies.get(line) is some(again) and not draft.expected.accepts(again) {
    return :left(:unsteady)
  }

  if not draft.expected.accepts(failure.reply) or not @may_write(finding.example, draft) {
    return :left(:unwritable)
  }

  drafts.push((line, draft))
  :updated
}

// Each draft that gets past this and is misread costs several readings of the whole manual. That
// takes something outside the example, such as a comment that's open above it.
fn Planner.may_write(self, example: Step, draft: Draft) -> Bool {
  claim if result { keeps_its_ends(example.expected, draft.expected) }

  (before, after) = (example.expected, draft.expected)
  found = @layouts[example.line].read_back(draft.splices, @syntax) else return false
  found.input == example.input
    and found.reply == after.reply
    and after.wildcard_count() == before.wildcard_count()
    and not gains_wild_end(before, after)
    and not @misread.has(example.line)
}

// A draft's lines are already chosen to avoid this, but that search is only tested. The claim on
// `update` about a reply's ends rests on this check of its answer.
fn gains_wild_end(before: Expected, after: Expected) -> Bool {
  (after.begins_with_wildcard() and not before.begins_with_wildcard())
    or (after.ends_with_wildcard() and not before.ends_with_wildcard())
}

// Says why the tool's reply may not be the one that the manual should have, if nobody has looked.
fn reason_to_distrust(before: Expected, failure: Failure, history: History) -> Reason? {
  if failure.cause is :broken_by(_) { return :broken }
  if failure.cause is not :outdated and history.has_left_failure { return :after_failure }
  if history.has_skip { return :after_skip }
  if (before.reply is :error(_)) != (failure.reply is :error(_)) { return :kind_changed }
  none
}
