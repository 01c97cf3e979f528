// A generic function is only proved for the types and closures that it's given. So this gives the
// package a tool about which nothing is known: it may reply with anything, or fail, at any call.
// Users can't import this file. It has an export because a rule can only say `inside` beside one.

import ./doc_examples { InvalidDocument, Reply, Report, Step, Syntax, check }
import ./src/session { play }

pub data Disconnected {}

// A number stands for a session's state.
pub port Tool {
  start() -> Int fails Disconnected
  evaluate(state: Int, input: Str) -> (Int, Reply) fails Disconnected
}

// Only `play` calls the tool. Each call of it starts a new session, and no state from any other
// reaches the evaluator.
claim before Tool.start() inside play { not Tool.start called }

claim before Tool.evaluate(state, _) inside play {
  if Tool.evaluate called {
    last Tool.evaluate returned (latest, _) and state == latest
  } else {
    Tool.start returned state
  }
}

export fn check_with_any_tool(markdown: Str, syntax: Syntax, reruns: Bool) -> Report
    fails InvalidDocument | Disconnected {
  check(markdown, start, evaluate, syntax, reruns)
}

// The package's other claims speak of what `play` was given and returned. These say that the tool
// got those inputs, and gave those replies.
fn play_with_any_tool(script: [Step]) -> List<Reply> fails Disconnected {
  claim before Tool.evaluate(_, input) {
    Tool.evaluate.calls.size < script.size and input == script[Tool.evaluate.calls.size].input
  }

  claim if succeeds {
    Tool.evaluate.calls.size == script.size and every at, call in Tool.evaluate.calls {
      call.result is some((_, reply)) and at < result.size and result[at] == reply.tidied()
    }
  }

  play(script, start, evaluate)
}

fn start() -> Int { Tool.start() }

fn evaluate(edit state: Int, input: Str) -> Reply {
  (next, reply) = Tool.evaluate(state, input)
  state = next
  reply
}
