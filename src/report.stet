// What became of each example.

import ./document { Step }
import ./reply { Reply }
import ./transcript { LineNumber }

pub type Outcome = passed(Reliance) | failed(Failure) | skipped

// What an example that passed takes from the examples before it.
pub type Reliance =
  // It fails if any one of these is left out. Setup is never listed.
  | needs(List<LineNumber>)
  // It failed when its session was repeated in full, so the reruns show nothing.
  | unsteady
  // Reruns were turned off.
  | undiagnosed

pub data Failure { reply: Reply, cause: Cause }

// Why an example failed, which is the first of these that applies. A line is that of an earlier
// prompt in the same session.
pub type Cause =
  // The first setup of the session that didn't get its reply.
  | blocked_by_setup(LineNumber)
  // Reruns were turned off.
  | undiagnosed
  // It got another reply when its session was repeated in full.
  | unsteady
  // It passes without that example, or without that one and the passing ones between them.
  | broken_by(LineNumber)
  // That example failed too, and this one's reply changes without it.
  | affected_by(LineNumber)
  // That example got an error in place of its output, so this one may be missing its effect.
  | after_error(LineNumber)
  // Nothing earlier was found to explain it.
  | outdated

pub data BrokenSetup { step: Step, reply: Reply }

pub data Finding { example: Step, outcome: Outcome }

// There's one finding for each example. Both lists are in the document's order.
pub data Report { findings: List<Finding>, broken_setup: List<BrokenSetup> }

pub data Counts { passed: Int, failed: Int, skipped: Int }

pub fn Report.counts(self) -> Counts {
  claim result.passed + result.failed + result.skipped == @findings.size
  claim result.passed == @findings.count(finding => finding.outcome is :passed(_))
  claim result.skipped == @findings.count(finding => finding.outcome is :skipped)

  var counts = Counts { passed: 0, failed: 0, skipped: 0 }
  for finding in @findings {
    match finding.outcome {
      :passed(_) => counts.passed += 1
      :failed(_) => counts.failed += 1
      :skipped => counts.skipped += 1
    }
  }

  counts
}

// A document with no examples isn't OK, or a wrong prompt would make any manual pass.
pub fn Report.is_ok(self) -> Bool {
  not @findings.is_empty() and @counts().failed == 0 and @broken_setup.is_empty()
}
