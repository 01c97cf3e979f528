// A generic function is only proved for the types and closures that it's given. So this gives the
// package a tool about which nothing is known: it may reply with anything, or fail, at any call.
// Users can't import this file. It has an export because a rule can only say `inside` beside one.

import ./doc_examples {
  InvalidChoice, InvalidDocument, NotAnExample, Reply, Report, Step, Syntax, Update, check, extract,
  update,
}
import ./src/rules { follows, is_chosen }
import ./src/runner { first_run }
import ./src/session { play }

pub data Disconnected {}

// A number stands for a session's state.
pub port Tool {
  start() -> Int fails Disconnected
  evaluate(state: Int, input: Str) -> (Int, Reply) fails Disconnected
}

// Only `play` calls the tool. Each call of it starts a new session, and no state from any other
// reaches the evaluator.
claim before Tool.start() inside play { not Tool.start called }

claim before Tool.evaluate(state, _) inside play {
  if Tool.evaluate called {
    last Tool.evaluate returned (latest, _) and state == latest
  } else {
    Tool.start returned state
  }
}

export fn check_with_any_tool(
  markdown: Str,
  syntax: Syntax,
  reruns: Bool,
  sections: List<Text>?,
) -> Report fails InvalidDocument | InvalidChoice | Disconnected {
  check(markdown, start, evaluate, syntax, reruns, sections)
}

export fn update_with_any_tool(
  markdown: Str,
  syntax: Syntax,
  only: List<Int>?,
  sections: List<Text>?,
) -> Update fails InvalidDocument | InvalidChoice | NotAnExample | Disconnected {
  update(markdown, start, evaluate, syntax, only, sections)
}

// A build never passes unless each chosen step that isn't skipped got the reply in the manual.
fn only_a_true_manual_is_ok(
  markdown: Str,
  syntax: Syntax,
  reruns: Bool,
  sections: List<Text>?,
) -> Report {
  claim if succeeds and result.is_ok() and extract(markdown, syntax) returns document {
    every finding in result.findings {
      if is_chosen(document, sections, finding.example) {
        finding.example.role is :skipped(_) or has_passed(finding.example)
      }
    }
  }

  claim if succeeds and result.is_ok() and extract(markdown, syntax) returns document {
    every step: Step {
      if document.has(step) and step.role is :setup and is_chosen(document, sections, step) {
        has_passed(step)
      }
    }
  }

  check(markdown, start, evaluate, syntax, reruns, sections)
}

// Nobody is sent to mend setup that the report doesn't list, or that the example never saw.
fn blocking_setup_is_listed(
  markdown: Str,
  syntax: Syntax,
  reruns: Bool,
  sections: List<Text>?,
) -> Report {
  claim if succeeds and extract(markdown, syntax) returns document {
    every finding in result.findings {
      if finding.outcome is :failed(failure) and failure.cause is :blocked_by_setup(line) {
        any setup in result.broken_setup {
          setup.step.line == line and follows(document, finding.example, setup.step)
        }
      }
    }
  }

  check(markdown, start, evaluate, syntax, reruns, sections)
}

// Nobody is sent to mend an example whose setup never worked.
fn other_failures_had_their_setup(
  markdown: Str,
  syntax: Syntax,
  reruns: Bool,
  sections: List<Text>?,
) -> Report {
  claim if succeeds and extract(markdown, syntax) returns document {
    every finding in result.findings {
      if finding.outcome is :failed(failure) and failure.cause is not :blocked_by_setup(_) {
        every setup: Step {
          if setup.role is :setup and follows(document, finding.example, setup) {
            has_passed(setup)
          }
        }
      }
    }
  }

  check(markdown, start, evaluate, syntax, reruns, sections)
}

// Nobody is sent to mend an example that the failed one never saw.
fn a_culprit_came_before(
  markdown: Str,
  syntax: Syntax,
  reruns: Bool,
  sections: List<Text>?,
) -> Report {
  claim if succeeds and extract(markdown, syntax) returns document {
    every finding in result.findings {
      if finding.outcome is :failed(failure) and failure.cause is :broken_by(line) {
        any section in document.sections, culprit in section.steps {
          culprit.line == line
            and culprit.role is :example
            and follows(document, finding.example, culprit)
        }
      }
    }
  }

  check(markdown, start, evaluate, syntax, reruns, sections)
}

// An update never rewrites a reply that was right, or one from a session whose setup didn't work.
fn only_real_failures_are_updated(
  markdown: Str,
  syntax: Syntax,
  only: List<Int>?,
  sections: List<Text>?,
) -> Update {
  claim if succeeds and extract(markdown, syntax) returns document {
    every change in result.changes {
      if change.decision is :updated {
        any step: Step {
          step.line == change.old_line
            and document.has(step)
            and step.role is :example
            and has_failed(step)
            and every setup: Step {
              if setup.role is :setup and follows(document, step, setup) { has_passed(setup) }
            }
        }
      }
    }
  }

  update(markdown, start, evaluate, syntax, only, sections)
}

// What I didn't choose is never listed, and reads the same in the new text.
fn other_sections_are_left_alone(
  markdown: Str,
  syntax: Syntax,
  only: List<Int>?,
  titles: List<Text>,
) -> Update {
  claim if succeeds and extract(markdown, syntax) returns document {
    every section in document.sections, step in section.steps, change in result.changes {
      if change.old_line == step.line { titles.has(section.title) }
    }
  }

  // `update` claims that the new text can be read.
  claim if succeeds
      and extract(markdown, syntax) returns document
      and extract(result.text, syntax) returns revised {
    revised.sections.size == document.sections.size and every at, section in document.sections {
      revised.sections[at].steps.size == section.steps.size and every index, step in section.steps {
        titles.has(section.title) or revised.sections[at].steps[index].expected == step.expected
      }
    }
  }

  update(markdown, start, evaluate, syntax, only, titles)
}

spec fn has_failed(step: Step) -> Bool {
  any first_run(_) returned attempts {
    any attempt in attempts {
      attempt.step == step and not step.expected.accepts(attempt.reply)
    }
  }
}

spec fn has_passed(step: Step) -> Bool {
  any first_run(_) returned attempts {
    any attempt in attempts {
      attempt.step == step and step.expected.accepts(attempt.reply)
    }
  }
}

// The package's other claims speak of what `play` was given and returned. These say that the tool
// got those inputs, and gave those replies.
fn play_with_any_tool(script: [Step]) -> List<Reply> fails Disconnected {
  claim before Tool.evaluate(_, input) {
    Tool.evaluate.calls.size < script.size and input == script[Tool.evaluate.calls.size].input
  }

  claim if succeeds {
    Tool.evaluate.calls.size == script.size and every at, call in Tool.evaluate.calls {
      call.result is some((_, reply)) and at < result.size and result[at] == reply.tidied()
    }
  }

  play(script, start, evaluate)
}

fn start() -> Int { Tool.start() }

fn evaluate(edit state: Int, input: Str) -> Reply {
  (next, reply) = Tool.evaluate(state, input)
  state = next
  reply
}
