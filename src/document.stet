// Extracts a document's sections, with the setup and the examples of each.

import ./invalid { InvalidDocument, Mistake }
import ./markdown { Directive, Heading, read_blocks }
import ./reply { Expected, Reply }
import ./syntax { Syntax }
import ./transcript { Exchange, Line, LineNumber, read_exchanges }

// A skipped example holds the reason that the document gives, which may be empty.
pub type Role = setup | example | skipped(Text)

// One input, which is an example or a piece of hidden setup. The line is its prompt's.
pub data Step { line: LineNumber, role: Role, input: Text, expected: Expected }

// `continues` is the position of another section in the document.
pub data Section { title: Text, continues: Size? = none, steps: List<Step> = [] }

// The first section has no title, and holds whatever comes before the first heading.
pub type Document { pub readonly sections: List<Section> }
  where every at, section in sections {
    if section.continues is some(earlier) { earlier < at }
  }

pub fn Section.examples(self) -> List<Step> { @steps.filter(step => step.role is not :setup) }

pub fn Document.examples(self) -> List<Step> { @sections.flat_map(section => section.examples()) }

pub fn extract(markdown: Str, syntax: Syntax) -> Document fails InvalidDocument {
  var builder = Builder { syntax }
  for block in read_blocks(markdown, syntax) {
    match block {
      :heading(heading) => builder.begin_section(heading)
      :code(lines) => builder.add_code(lines)
      :other_language => builder.pending_skip = none
      :directive(directive) => builder.obey(directive)
    }
  }

  builder.end_section()
  Document { sections: take builder.finished }
}

data Skip { line: LineNumber, reason: Text }

type Builder {
  syntax: Syntax,
  finished: List<Section> = [],
  last_with_title: Map<Text, Size> = Map(),
  current: Section = Section { title: "" },
  pending_skip: Skip? = none,
}

fn Builder.begin_section(edit self, heading: Heading) fails InvalidDocument {
  @end_section()
  @current.title = heading.title
}

fn Builder.end_section(edit self) fails InvalidDocument {
  if @pending_skip is some(skip) { refuse(skip.line, :nothing_to_skip) }
  @last_with_title[@current.title] = @finished.size
  @finished.push(replace(edit @current, Section { title: "" }))
}

fn Builder.add_code(edit self, lines: [Line]) fails InvalidDocument {
  exchanges = read_exchanges(lines, @syntax)
  var role = Role.example
  if @pending_skip.take() is some(skip) {
    if exchanges.is_empty() { refuse(skip.line, :nothing_to_skip) }
    role = :skipped(skip.reason)
  }

  for exchange in exchanges { @add_step(exchange, role) }
}

fn Builder.obey(edit self, directive: Directive) fails InvalidDocument {
  (word, rest) = directive.command.cut(' ')
  if word == "setup" {
    if rest is not none { refuse(directive.line, :setup_without_prompt) }
    return @add_setup(directive)
  }

  // A long title or reason may be wrapped onto more lines.
  parts = [rest else ""].list() + directive.body.map(line => line.text)
  argument = parts.map(part => part.trim()).filter(part => not part.is_empty()).join(" ")
  match word {
    "skip" => {
      if @pending_skip is some(skip) { refuse(skip.line, :nothing_to_skip) }
      @pending_skip = Skip { line: directive.line, reason: argument }
    }
    "continues" => @continue_section(directive.line, argument)
    else => refuse(directive.line, :unknown_directive)
  }
}

fn Builder.add_setup(edit self, directive: Directive) fails InvalidDocument {
  first = directive.body.first_where(line => not line.text.is_blank())
  if first is none or @syntax.after_prompt(first?.text else "") is none {
    refuse(directive.line, :setup_without_prompt)
  }

  for exchange in read_exchanges(directive.body, @syntax) {
    // Nobody reads the replies to setup, so one that's left out may be any output.
    reply = if exchange.reply == :output("") {
      Reply.output(@syntax.wildcard)
    } else {
      exchange.reply
    }

    @add_step(Exchange { ..exchange, reply }, :setup)
  }
}

fn Builder.continue_section(edit self, line: LineNumber, title: Str) fails InvalidDocument {
  if @current.continues is not none or not @current.steps.is_empty() {
    refuse(line, :late_continues)
  }

  earlier = if title.is_empty() { Size.of(@finished.size - 1) } else { @last_with_title.get(title) }
  if earlier is none { refuse(line, :unknown_section) }
  @current.continues = earlier
}

fn Builder.add_step(edit self, exchange: Exchange, role: Role) {
  expected = Expected(exchange.reply, @syntax.wildcard)
  @current.steps.push(Step { line: exchange.line, role, input: exchange.input, expected })
}

fn refuse(line: LineNumber, mistake: Mistake) -> never fails InvalidDocument {
  fail InvalidDocument { line, mistake }
}
