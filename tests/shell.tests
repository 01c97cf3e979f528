// The tiny tool that the tests check and update manuals with.
//
//   echo TEXT    prints the text, with a line break for \n and the count of calls for $calls
//   fail TEXT    gives the text as an error
//   set K N      sets a value, and prints nothing
//   get K        prints it
//   time K       prints it, with a timing that differs at each call
//   add K N      adds to it, and prints the sum
//   raise K N    adds to it, and prints nothing
//   next         prints the next of the Shell's `replies`, and then repeats the last

import doc_examples { Reply, Report, Syntax, Update, check, update }

pub type Values = Map<Text, Int>

// `calls` counts the evaluations in all sessions, and stands for a timing.
pub fn evaluate(edit values: Values, input: Str, calls: Int) -> Reply {
  if input.strip_prefix("echo ") is some(text) {
    return :output(text.replace(`\n`, "\n").replace("$calls", "{calls}"))
  }

  if input.strip_prefix("fail ") is some(text) { return :error(text.replace(`\n`, "\n")) }
  match input.words().list() {
    ["set", key, number] => {
      values[key] = number.to_int() else return :error("bad number")
      :output("")
    }
    ["get", key] => :output("{values.get(key) else return :error("no {key}")}")
    ["time", key] => :output("{values.get(key) else return :error("no {key}")} in {calls} ms")
    [command, key, number] if command is "add" | "raise" => {
      edit value = values.get(key) else return :error("no {key}")
      value += number.to_int() else return :error("bad number")
      if command == "add" { :output("{value}") } else { :output("") }
    }
    else => :error("unknown command")
  }
}

// Runs manuals, and records what they ask of the tool.
pub data Shell {
  replies: List<Text> = [],
  // What the first few sessions start with. The others start with no values.
  presets: List<Values> = [],
  // How many sessions were started, and each input with the position of its session.
  started: Int = 0,
  inputs: List<(Int, Text)> = [],
}

data Session { position: Int, values: Values }

pub fn Shell.check(
  edit self,
  markdown: Str,
  syntax: Syntax = Syntax {},
  reruns: Bool = true,
  sections: List<Text>? = none,
) -> Report {
  check(
    markdown,
    () => start(edit @started, @presets),
    (edit session, input) => answer(edit session, input, edit @inputs, @replies),
    syntax,
    reruns,
    sections,
  )
}

pub fn Shell.update(
  edit self,
  markdown: Str,
  syntax: Syntax = Syntax {},
  only: List<Int>? = none,
  sections: List<Text>? = none,
) -> Update {
  update(
    markdown,
    () => start(edit @started, @presets),
    (edit session, input) => answer(edit session, input, edit @inputs, @replies),
    syntax,
    only,
    sections,
  )
}

fn start(edit started: Int, presets: [Values]) -> Session {
  position = started
  started += 1
  Session { position, values: presets.get(position) else Values() }
}

fn answer(
  edit session: Session,
  input: Str,
  edit inputs: List<(Int, Text)>,
  replies: [Text],
) -> Reply {
  inputs.push((session.position, input))
  if input != "next" { return evaluate(edit session.values, input, inputs.size) }
  :output(replies[min(inputs.count(((_, given)) => given == "next"), replies.size) - 1])
}

// The inputs of each session that was started.
pub fn Shell.sessions(self) -> List<List<Text>> {
  var sessions = List.filled(@started, List<Text>())
  for (position, input) in @inputs { sessions[position].push(input) }
  sessions
}

pub fn checked(
  markdown: Str,
  syntax: Syntax = Syntax {},
  reruns: Bool = true,
  sections: List<Text>? = none,
) -> Report {
  var shell = Shell {}
  shell.check(markdown, syntax, reruns, sections)
}

pub fn check_lines(lines: [Str]) -> Report { checked(lines.join("\n")) }

pub fn updated(
  markdown: Str,
  syntax: Syntax = Syntax {},
  only: List<Int>? = none,
  sections: List<Text>? = none,
) -> Update {
  var shell = Shell {}
  shell.update(markdown, syntax, only, sections)
}

// These two fail the test if a session starts.
pub fn checked_without_session(
  markdown: Str,
  syntax: Syntax = Syntax {},
  sections: List<Text>? = none,
) -> Report {
  check(markdown, never_start, (edit _, _) => Reply.output(""), syntax, sections: sections)
}

pub fn updated_without_session(
  markdown: Str,
  only: List<Int>? = none,
  sections: List<Text>? = none,
) -> Update {
  update(markdown, never_start, (edit _, _) => Reply.output(""), only: only, sections: sections)
}

fn never_start() -> Session { panic("a session started") }
