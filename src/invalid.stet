import ./line { LineNumber }

// A document is refused where reading on would lose examples, or run them in the wrong session.
pub data InvalidDocument { line: LineNumber, mistake: Mistake }

const right_spelling = "a directive is spelled '<!-- examples: skip -->', "
  + "'<!-- examples: continues -->' or '<!-- examples: setup'"

pub table Mistake       | message: Str {
  unclosed_fence        | "this code block isn't closed within its quote, list item or document"
  unclosed_comment      | "this comment isn't closed within its margin, and before the next directive"
  directive_shares_line | "a directive can't share its line with other text"
  directive_in_code     | "a directive goes outside the code, and isn't indented with it"
  unknown_directive     | "a directive has to be 'setup', 'skip' or 'continues'"
  misspelled_directive  | right_spelling
  unknown_section       | "there's no such section above this one"
  late_continues        | "a section can say 'continues' once, before its setup and examples"
  setup_without_prompt  | "setup has to begin with a prompt, on the line after 'setup'"
  nothing_to_skip       | "'skip' has to be followed by a code block with examples, in the same section"
}

InvalidDocument is Shown {
  fn text(self) -> Text { "line {@line}: {@mistake.message}" }
}
