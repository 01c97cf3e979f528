// A tiny tool for the tests to check manuals against.

import doc_examples { Reply, Report, check }

pub type Registers = Map<Text, Int>

// "x" prints a register, "x = 1" sets it and "x += 1" adds to it.
pub fn evaluate(edit registers: Registers, input: Str) -> Reply {
  match input.words().list() {
    [name] => :output("{registers.get(name) else return :error("no {name}")}")
    [name, "=", number] => {
      registers[name] = number.to_int() else return :error("bad number")
      :output("")
    }
    [name, "+=", number] => {
      edit register = registers.get(name) else return :error("no {name}")
      register += number.to_int() else return :error("bad number")
      :output("")
    }
    else => :error("bad input")
  }
}

pub fn check_lines(lines: [Str]) -> Report { check(lines.join("\n"), () => Registers(), evaluate) }
