// Writes manuals for the tests, and sums up any report or update.

import doc_examples { Cause, Decision, Report, Update }

pub const skip = "<!-- examples: skip -->"

pub fn with_margin(margin: Str, lines: [Str]) -> Text {
  lines.join("\n").lines().map(line => "{margin}{line}").join("\n")
}

// Parts the lines at " / ", and indents all but the headings and the comments.
pub fn manual(lines: Str) -> Text {
  lines.split_text(" / ")
    .map(line => {
      is_code = not ["#", "<!--", "-->"].any(mark => line.starts_with(mark))
      if is_code and not line.is_empty() { "    {line}\n" } else { "{line}\n" }
    })
    .join("")
}

// Each example's line, and "passed", "failed" or "skipped".
pub fn verdicts(report: Report) -> List<(Int, Str)> {
  report.findings.map(
    finding => (
      Int(finding.example.line),
      match finding.outcome {
        :passed(_) => "passed"
        :failed(_) => "failed"
        :skipped => "skipped"
      },
    )
  )
}

// Each failed example's line, and why it failed.
pub fn causes(report: Report) -> List<(Int, Cause)> {
  report.findings.filter_map(finding => {
    :failed(failure) = finding.outcome else return none
    (Int(finding.example.line), failure.cause)
  })
}

// Each failed example's old line, and what was done with it.
pub fn decisions(result: Update) -> List<(Int, Decision)> {
  result.changes.map(change => (Int(change.old_line), change.decision))
}
