// A tiny tool for the tests to update manuals with.

import doc_examples { Reply, Report, Syntax, Update, check, update }

pub type Values = Map<Text, Int>

// `calls` counts the evaluations in all sessions, and stands for a timing.
pub fn evaluate(edit values: Values, input: Str, calls: Int) -> Reply {
  if input.strip_prefix("echo ") is some(text) { return :output(text.replace(`\n`, "\n")) }
  if input.strip_prefix("fail ") is some(text) { return :error(text.replace(`\n`, "\n")) }
  match input.words().list() {
    ["set", key, number] => {
      values[key] = number.to_int() else return :error("bad number")
      :output("")
    }
    ["get", key] => :output("{values.get(key) else return :error("no {key}")}")
    ["time", key] => :output("{values.get(key) else return :error("no {key}")} in {calls} ms")
    ["add", key, number] => {
      edit value = values.get(key) else return :error("no {key}")
      value += number.to_int() else return :error("bad number")
      :output("{value}")
    }
    else => :error("unknown command")
  }
}

pub fn checked(markdown: Str, syntax: Syntax = Syntax {}, sections: List<Text>? = none) -> Report {
  check(
    markdown,
    () => Values(),
    (edit values, input) => evaluate(edit values, input, 0),
    syntax,
    sections: sections,
  )
}

pub fn updated(
  markdown: Str,
  syntax: Syntax = Syntax {},
  only: List<Int>? = none,
  sections: List<Text>? = none,
) -> Update {
  var calls = 0
  update(
    markdown,
    () => Values(),
    (edit values, input) => {
      calls += 1
      evaluate(edit values, input, calls)
    },
    syntax,
    only,
    sections,
  )
}
