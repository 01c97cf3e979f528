// Extracts a document's sections, with the setup and the examples of each.

import ./block { Code, Directive, Heading }
import ./directive { refuse_directives_in_code }
import ./invalid { InvalidDocument, Mistake }
import ./line { Line, LineNumber, is_consecutive, is_on_line }
import ./markdown { read_blocks }
import ./reach { Skips, refuse_shown_directives }
import ./reply { Expected, Reply }
import ./syntax { Syntax }
import ./transcript { Exchange, read_exchanges }

// A skipped example holds the reason that the document gives, which may be empty.
pub type Role = setup | example | skipped(Text)

// One input, which is an example or a piece of hidden setup. The line is its prompt's.
pub data Step { line: LineNumber, role: Role, input: Text, expected: Expected }

// `continues` is the position of another section in the document.
pub data Section { title: Text, continues: Size? = none, steps: List<Step> = [] }

// The first section has no title, and holds whatever comes before the first heading.
pub type Document { pub readonly sections: List<Section> }
  where every at, section in sections {
    if section.continues is some(earlier) { earlier < at }
  }
  // No two steps share a line, so a line can stand for its step.
  claim is_in_order(@sections)

pub spec fn is_ascending(steps: [Step]) -> Bool {
  every later in 0..steps.size, earlier in 0..later { steps[earlier].line < steps[later].line }
}

// Whether each step is on a later line than all of those before it.
pub spec fn is_in_order(sections: [Section]) -> Bool {
  every later, section in sections {
    is_ascending(section.steps) and every earlier in 0..later {
      every above in sections[earlier].steps, below in section.steps { above.line < below.line }
    }
  }
}

pub spec fn Document.has(self, step: Step) -> Bool {
  opaque

  any section in @sections { section.steps.has(step) }
}

pub proof fn lines_are_unique(document: Document) {
  claim every one: Step, other: Step {
    if document.has(one) and document.has(other) and one.line == other.line { one == other }
  }
}

pub fn Section.examples(self) -> List<Step> { @steps.filter(step => step.role is not :setup) }

pub fn Document.examples(self) -> List<Step> {
  claim every step: Step { result.has(step) == (@has(step) and step.role is not :setup) }
  claim is_ascending(result)

  proof examples_ascend(@sections)
  @sections.flat_map(section => section.examples())
}

proof fn examples_ascend(sections: [Section]) {
  require is_in_order(sections)

  claim is_ascending(
    sections.flat_map(section => section.steps.filter(step => step.role is not :setup))
  )

  prove every section in sections {
    is_ascending(section.steps.filter(step => step.role is not :setup))
  }

  if sections.last() is some(last) {
    before = sections[..sections.size - 1]
    examples_ascend(before)
    prove every above in before.flat_map(
      section => section.steps.filter(step => step.role is not :setup)
    ), below in last.steps { above.line < below.line }
  }
}

pub fn extract(markdown: Str, syntax: Syntax) -> Document fails InvalidDocument {
  // Each step's line has a prompt on it.
  claim if succeeds {
    every section in result.sections { have_prompts(section.steps, markdown.lines(), syntax) }
  }

  var builder = Builder { syntax, source: proof_only(markdown.lines()) }
  blocks = read_blocks(markdown, syntax)
  refuse_shown_directives(blocks, syntax)
  for at, block in blocks {
    invariant builder.source == markdown.lines() and builder.syntax == syntax
    invariant every later in at..blocks.size {
      every line in blocks[later].lines() { builder.last_line < line.number }
    }

    match block {
      :heading(heading) => builder.begin_section(heading)
      :code(code) => builder.add_code(code)
      :other_language => builder.skips.pass_other_language()
      :directive(directive) => builder.obey(directive)
    }
  }

  builder.end_section()
  Document { sections: take builder.finished }
}

spec fn have_prompts(steps: [Step], source: [Str], syntax: Syntax) -> Bool {
  every step in steps { is_on_line(source, step.line, syntax.prompt.trim()) }
}

type Builder {
  syntax: Syntax,
  finished: List<Section> = [],
  last_with_title: Map<Text, Size> = Map(),
  current: Section = Section { title: "" },
  skips: Skips = Skips(),
  // For the proofs: the document's lines, and the line of the latest step.
  source: ProofOnly<List<Str>>,
  last_line: ProofOnly<Int> = proof_only(0),
}
  claim every section in @finished { have_prompts(section.steps, @source, @syntax) }
  claim have_prompts(@current.steps, @source, @syntax)
  claim is_in_order(@finished) and is_ascending(@current.steps)
  claim every section in @finished {
    every above in section.steps, below in @current.steps { above.line < below.line }
  }
  claim every section in @finished {
    every step in section.steps { step.line <= @last_line }
  }
  claim every step in @current.steps { step.line <= @last_line }

// Whether these are lines of the document, below every step so far.
spec fn Builder.may_read(self, lines: [Line]) -> Bool {
  is_consecutive(lines) and every line in lines {
    @last_line < line.number and is_on_line(@source, line.number, line.text)
  }
}

fn Builder.begin_section(edit self, heading: Heading) fails InvalidDocument {
  @end_section()
  @current.title = heading.title
}

fn Builder.end_section(edit self) fails InvalidDocument {
  @skips.refuse_waiting()
  @last_with_title[@current.title] = @finished.size
  @finished.push(replace(edit @current, Section { title: "" }))
}

fn Builder.add_code(edit self, code: Code) fails InvalidDocument {
  proved require @may_read(code.lines)

  claim @last_line == old @last_line or any line in code.lines { line.number == @last_line }

  exchanges = read_exchanges(code.lines, @syntax)
  role = @skips.enter_code(exchanges, code.listing)
  if role is :example and not exchanges.is_empty() { refuse_directives_in_code(code.lines) }

  for exchange in exchanges { @add_step(exchange, role) }
}

fn Builder.obey(edit self, directive: Directive) fails InvalidDocument {
  proved require @may_read(directive.body)

  claim @last_line == old @last_line or any line in directive.body { line.number == @last_line }

  (word, rest) = directive.command.cut(' ')
  if word == "setup" {
    if rest is not none { refuse(directive.line, :setup_without_prompt) }
    return @add_setup(directive)
  }

  // A long title or reason may be wrapped onto more lines.
  parts = [rest else ""].list() + directive.body.map(line => line.text)
  argument = parts.map(part => part.trim()).filter(part => not part.is_empty()).join(" ")
  match word {
    "skip" => @skips.add(directive.line, argument)
    "continues" => @continue_section(directive.line, argument)
    else => refuse(directive.line, :unknown_directive)
  }
}

fn Builder.add_setup(edit self, directive: Directive) fails InvalidDocument {
  proved require @may_read(directive.body)

  claim @last_line == old @last_line or any line in directive.body { line.number == @last_line }

  first = directive.body.first_where(line => not line.text.is_blank())
  if first is none or @syntax.after_prompt(first?.text else "") is none {
    refuse(directive.line, :setup_without_prompt)
  }

  for exchange in read_exchanges(directive.body, @syntax) {
    // Nobody reads the replies to setup, so one that's left out may be any output.
    reply = if exchange.reply == :output("") {
      Reply.output(@syntax.wildcard)
    } else {
      exchange.reply
    }

    @add_step(Exchange { ..exchange, reply }, :setup)
  }
}

fn Builder.continue_section(edit self, line: LineNumber, title: Str) fails InvalidDocument {
  if @current.continues is not none or not @current.steps.is_empty() {
    refuse(line, :late_continues)
  }

  earlier = if title.is_empty() { Size.of(@finished.size - 1) } else { @last_with_title.get(title) }
  if earlier is none { refuse(line, :unknown_section) }
  @current.continues = earlier
}

fn Builder.add_step(edit self, exchange: Exchange, role: Role) {
  proved require exchange.line > @last_line
  proved require is_on_line(@source, exchange.line, @syntax.prompt.trim())

  claim @last_line == exchange.line

  @last_line = proof_only(exchange.line)
  expected = Expected(exchange.reply, @syntax.wildcard)
  @current.steps.push(Step { line: exchange.line, role, input: exchange.input, expected })
}

fn refuse(line: LineNumber, mistake: Mistake) -> never fails InvalidDocument {
  fail InvalidDocument { line, mistake }
}
