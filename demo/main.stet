// Checks a manual for a small stack calculator. Give it the manual's path, such as demo/manual.md.
// With --update before that, it prints the updated manual, and logs what it did with each failure.

import doc_examples { Reply, Syntax }
import io

const syntax = Syntax { prompt: "calc> ", continuation: " ...> " }

type Calculator { stack: List<Int> = [] }

// A number is pushed, "+" and "*" combine the top two, "." prints and pops, and "show" lists all.
fn evaluate(edit calculator: Calculator, input: Str) -> Reply {
  var printed = ""
  for word in input.words() {
    match word {
      "." => printed.add("{calculator.stack.pop() else return :error("the stack is empty")}\n")
      "show" => printed.add("{calculator.stack}\n")
      "+" | "*" => {
        if calculator.stack.size < 2 { return :error("{word} needs two numbers") }
        [a, b] = calculator.stack.split_off(calculator.stack.size - 2) else panic("there are two")
        answer = if word == "+" { a.checked_add(b) } else { a.checked_mul(b) }
        calculator.stack.push(answer else return :error("that's too large"))
      }
      else => calculator.stack.push(word.to_int() else return :error("unknown word {word}"))
    }
  }

  :output(printed)
}

fn main() -> u8 {
  match Env.args() {
    [path] => check_manual("{path}")
    [flag, path] if flag == "--update" => update_manual("{path}")
    else => {
      Log.line("usage: demo [--update] MANUAL.md")
      2
    }
  }
}

fn check_manual(path: Path) -> u8 {
  report = doc_examples.check(io.read_text(path), () => Calculator {}, evaluate, syntax)
  Console.print(report.describe("{path}"))
  if report.is_ok() { 0 } else { 1 }
}

fn update_manual(path: Path) -> u8 {
  update = doc_examples.update(io.read_text(path), () => Calculator {}, evaluate, syntax)
  io.write_stdout(update.text)
  io.print_error(update.describe("{path}"))
  0
}
