// What became of each example.

import ./document { Step }
import ./line { LineNumber }
import ./reply { Reply }

pub type Outcome = passed(Reliance) | failed(Failure) | skipped

// What an example that passed takes from the examples before it.
pub type Reliance =
  // It fails if any one of these is left out. Setup is never listed.
  | needs(List<LineNumber>)
  // It failed when its session was repeated in full, so the reruns show nothing.
  | unsteady
  // Reruns were turned off.
  | undiagnosed

pub data Failure { reply: Reply, cause: Cause }

// Why an example failed, which is the first of these that applies. A line is that of an earlier
// prompt in the same session.
pub type Cause =
  // The first setup of the session that didn't get its reply.
  | blocked_by_setup(LineNumber)
  // Reruns were turned off.
  | undiagnosed
  // It got another reply when its session was repeated in full. If it failed again and the manual's
  // reply has a wildcard, it's only unsteady where no rerun passed and an earlier example failed.
  | unsteady
  // It passes without that example, or without that one and the passing ones between them.
  | broken_by(LineNumber)
  // That example failed too, and this one's reply changes without it.
  | affected_by(LineNumber)
  // That example got an error in place of its output, so this one may be missing its effect.
  | after_error(LineNumber)
  // Nothing earlier was found to explain it.
  | outdated

pub data BrokenSetup { step: Step, reply: Reply }

pub data Finding { example: Step, outcome: Outcome }

// There's one finding for each example. Both lists are in the document's order.
pub data Report { findings: List<Finding>, broken_setup: List<BrokenSetup> }

pub data Counts { passed: Int, failed: Int, skipped: Int }

pub fn Report.counts(self) -> Counts {
  claim result.passed + result.failed + result.skipped == @findings.size
  claim result.passed == @findings.count(finding => finding.outcome is :passed(_))
  claim result.skipped == @findings.count(finding => finding.outcome is :skipped)

  var counts = Counts { passed: 0, failed: 0, skipped: 0 }
  for finding in @findings {
    match finding.outcome {
      :passed(_) => counts.passed += 1
      :failed(_) => counts.failed += 1
      :skipped => counts.skipped += 1
    }
  }

  counts
}

// A document with no examples isn't OK, or a wrong prompt would make any manual pass.
pub fn Report.is_ok(self) -> Bool {
  claim result
    == (@findings.size > 0
      and @broken_setup.size == 0
      and every finding in @findings { finding.outcome is :passed(_) | :skipped })

  not @findings.is_empty() and @counts().failed == 0 and @broken_setup.is_empty()
}

// Writes the report for a person: what went wrong in the document's order, then the hidden
// dependencies, and then the counts. Each entry begins with "NAME:LINE:", which editors can follow.
pub fn Report.describe(self, name: Str) -> Text {
  var problems = @broken_setup.map(setup => {
    (setup.step.line, describe_mismatch("setup is broken", setup.step, setup.reply))
  })

  var notes = List<(LineNumber, Text)>()
  for finding in @findings {
    line = finding.example.line
    match finding.outcome {
      :failed(failure) => {
        problems.push(
          (line, describe_mismatch(explain(failure.cause), finding.example, failure.reply))
        )
      }
      :passed(reliance) => if describe_reliance(reliance) is some(note) { notes.push((line, note)) }
      :skipped => {}
    }
  }

  problems.sort_by(((line, _)) => line)
  var text = ""
  for (line, entry) in problems + notes { text.add("{name}:{line}: {entry}\n") }
  text.add("{name}: {@summary()}")
  text
}

fn explain(cause: Cause) -> Text {
  match cause {
    :blocked_by_setup(line) => "blocked by the setup at line {line}"
    :undiagnosed => "failed"
    :unsteady => "failed, and its reply changes from run to run"
    :broken_by(line) => "broken by the example at line {line}"
    :affected_by(line) => "affected by the failed example at line {line}"
    :after_error(line) => "failed, perhaps because of the error at line {line}"
    :outdated => "outdated"
  }
}

fn describe_reliance(reliance: Reliance) -> Text? {
  match reliance {
    :needs([]) | :undiagnosed => none
    :needs([line]) => "note: needs the example at line {line}"
    :needs(lines) => "note: needs the examples at lines {lines.map(line => "{line}").join(", ")}"
    :unsteady => "note: passed, but failed when it was run again"
  }
}

fn describe_mismatch(headline: Str, step: Step, reply: Reply) -> Text {
  [
    copy headline,
    labeled("input:", step.input),
    labeled_reply("expected", step.expected.reply),
    labeled_reply("got", reply),
  ].join("\n")
}

// The label says that it's an error, since output could begin with the same word as one.
fn labeled_reply(label: Str, reply: Reply) -> Text {
  match reply {
    :output("") => "  {label} no output"
    :output(text) => labeled("{label}:", text)
    :error(message) => labeled("{label} error:", message)
  }
}

fn labeled(label: Str, text: Str) -> Text {
  margin = "  {label.pad_end("expected error: ".size)}"
  margin + text.replace("\n", "\n" + " ".repeat(margin.size))
}

fn Report.summary(self) -> Text {
  counts = @counts()
  var text = if @findings.is_empty() {
    copy "no examples were found"
  } else {
    "{counts.passed} passed, {counts.failed} failed, {counts.skipped} skipped"
  }

  if not @broken_setup.is_empty() { text.add(", and setup is broken") }
  text
}
