// A blank wildcard or prompt would match everywhere, and markers are looked for line by line.
pub type Marker = Text where not it.is_blank() and not it.has('\n')

// How a manual writes its examples.
pub data Syntax {
  prompt: Marker = ">>> ",
  // Begins each further line of an input. It may be just spaces.
  continuation: Text = "... ",
  // Begins a reply that's an expected error.
  error: Marker = "error:",
  wildcard: Marker = "[...]",
  // If this is set, the only code that's read is in fenced blocks that name this language.
  language: Text? = none,
}

// Returns what follows a marker at the start of a line. Editors strip trailing spaces, so a marker
// that's alone on its line doesn't need its own.
fn after_marker(line: Str, marker: Str) -> Str? {
  if marker.is_empty() { return none }
  if not marker.is_blank() and line == marker.trim_end() { return "" }
  line.strip_prefix(marker)
}

pub fn Syntax.after_prompt(self, line: Str) -> Str? {
  claim if result is not none { line.bytes.contains(@prompt.trim()) }

  after_marker(line.trim_start(), @prompt.trim_start())
}

pub fn Syntax.after_continuation(self, line: Str) -> Str? {
  rest = try after_marker(line, @continuation)

  // If the line fits both markers, as with ">" and ">>", it has the longer one.
  is_prompt = @after_prompt(line) is not none and @prompt.trim().size >= @continuation.trim().size
  if is_prompt { none } else { rest }
}

// Returns the message, if a reply is an expected error.
pub fn Syntax.after_error(self, reply: Str) -> Str? {
  text = reply.trim_start()
  (first_line, _) = text.cut('\n')
  if after_marker(first_line.trim_end(), @error.trim_start()) is none { return none }
  text.strip_prefix(@error.trim())
}
