import ./transcript { LineNumber }

// A document is refused where reading on would lose examples, or run them in the wrong session.
pub data InvalidDocument { line: LineNumber, mistake: Mistake }

pub table Mistake       | message: Str {
  unclosed_fence        | "this code block is never closed"
  unclosed_comment      | "this comment is never closed"
  directive_shares_line | "a directive can't share its line with other text"
}

InvalidDocument is Shown {
  fn text(self) -> Text { "line {@line}: {@mistake.message}" }
}
