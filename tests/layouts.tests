// Writes manuals in each layout that Markdown allows, and expects to extract just what was written.
// The proofs start from the extracted document, so they can't tell if an example is lost.

import doc_examples { Decision, InvalidDocument, Reply, Role, Syntax, extract, update }
import random

data Written { line: Int, role: Role, input: Text, reply: Reply }
data Chapter { title: Text, continues: Int? = none, steps: List<Written> = [] }
data Writer { syntax: Syntax, rng: random.Rng, lines: List<Text> = [], chapters: List<Chapter> }

// What a block has in front of its first line, and in front of the others.
table Container | first: Str | rest: Str {
  plain         | ""         | ""
  indented      | "  "       | "  "
  quote         | "> "       | "> "
  item          | "- "       | "  "
  plus_item     | "+ "       | "  "
  numbered_item | "10. "     | "    "
  bracket_item  | "1) "      | "   "
  quoted_item   | "> * "     | ">   "
}

// None of these begins a section, or has an example or a directive.
const decoys: List<Text> = [
  "Some prose.",
  "#tag",
  "---",
  "> # Quoted",
  "- # Listed",
  "    # Code",
  ">>> A deep quote",
  "Write `<!-- examples: skip -->` there.",
  "```\n# A\n<!-- examples: continues -->\n```",
  "<!--\n# A\n    >>> hidden\n-->",
]

fn Writer.pick<T: Copy>(edit self, choices: [T]) -> T { choices[@rng.below(choices.size)] }

fn Writer.add_heading(edit self) {
  title = @pick<Text>(["A", "B", "A b", "C#"])
  hashes = "#".repeat(1 + @rng.below(6))
  @add_text(@pick<Text>([
    "{hashes} {title}",
    "   {hashes}\t{title} ##",
    "{title}\n===",
    "{title}\n--",
  ]))

  var chapter = Chapter { title }
  named = @chapters[@rng.below(@chapters.size)].title
  if @rng.below(2) == 0 {
    @add_text("<!-- examples: continues {named} -->")
    chapter.continues = @chapters.find_last_where(earlier => named == "" or earlier.title == named)
  }

  @chapters.push(chapter)
}

fn Writer.add_text(edit self, text: Str) {
  for line in text.lines() { @lines.push(line) }
  @lines.push("")
}

// Writes prose of several blocks in a container, and perhaps a horizontal rule just below it.
fn Writer.add_prose(edit self) {
  container = @pick(Container.all)
  is_nested = not container.first.is_blank()
  var blocks: List<Text> = ["- a", "> a", "***", "_ _ _", "a | b\n-|-\nc | d", "[a]: /b 'c'"]
  if is_nested { blocks.extend(["a", "a\nb"]) }

  @add_line(container.first, "Prose")
  if @rng.below(2) == 0 { @add_line(@pick(["", container.rest]), "that wraps.") }
  for _ in 0..1 + @rng.below(2) {
    @add_line(container.rest, "")
    for text in @pick(blocks).lines() { @add_line(container.rest, text) }
  }

  @add_text(@pick<Text>(["", "---"]))
}

// Writes indented code that has no prompt, and whose lines look like Markdown.
fn Writer.add_listing(edit self) {
  margin = @pick<Text>(["    ", "        ", ">     "])
  @add_text("It prints:")
  for _ in 0..1 + @rng.below(3) {
    @add_line(margin, @pick<Text>(["~~~", "  ~~~^~~", "```", "- ```", ">~~~", "# a", "a", "---"]))
  }

  @add_text("That was all.")
}

// Writes the margin in any of the ways that look the same to a reader.
fn Writer.add_line(edit self, margin: Str, text: Str) {
  shifted = if margin.starts_with(">") { @pick<Text>(["", " "]) + margin } else { copy margin }
  var line = "", rest = shifted[..]
  while rest.size >= 4 and not rest.has('\t') {
    to_tab_stop = rest.first_bytes(4)
    has_tab = to_tab_stop.ends_with(" ") and @rng.below(3) == 0
    line.add(if has_tab { "{to_tab_stop.trim_end()}\t" } else { copy to_tab_stop })
    rest = rest.trim_prefix(to_tab_stop)
  }

  @lines.push("{line}{rest}{text}".trim_end())
}

fn Writer.add_step(edit self, margin: Str, role: Role) {
  line = @lines.size + 1
  input = @pick<Text>(["a {line}", "é {line}\nb", "f({line}\n  # c\n)"])
  for at, text in input.lines() {
    @add_line(margin, "{if at == 0 { @syntax.prompt } else { @syntax.continuation }}{text}")
  }

  reply = @pick<Reply>([
    :output(""),
    :output("1"),
    :output("\t1"),
    :output("  a\n\n# b\n---"),
    :error("no\n  good"),
  ])
  shown = match reply {
    :output(text) => text
    :error(message) => "{@syntax.error} {message}"
  }

  for text in shown.lines() { @add_line(margin, text) }
  is_open = role is :setup and shown == ""
  @chapters[@chapters.size - 1].steps.push(Written {
    line,
    role,
    input,
    reply: if is_open { :output(@syntax.wildcard) } else { reply },
  })
}

fn Writer.add_steps(edit self, margin: Str, role: Role) {
  for _ in 0..1 + @rng.below(3) { @add_step(margin + " ".repeat(@pick([0, 0, 1, 3, 4])), role) }
}

fn Writer.add_enclosed(edit self, opening: Str, closing: Str, role: Role) {
  container = @pick(Container.all)
  @add_line(container.first, opening)
  @add_steps(container.rest, role)
  @add_line(container.rest, closing)
  @lines.push("")
}

fn Writer.add_examples(edit self) {
  var role = Role.example
  if @rng.below(3) == 0 {
    reason = @pick<Text>(["", "too slow"])
    @add_text("{@pick(Container.all).first}<!-- examples: skip {reason} -->")
    role = :skipped(reason)
  }

  if @rng.below(3) == 0 {
    // In a list, this prompt would begin a quote.
    if @syntax.prompt == "> " { @add_text("That was the last item.") }
    @add_steps(@pick<Text>(["    ", "\t", "      ", ">     ", "> >     "]), role)
    @add_text("That was indented.")
  } else {
    fence = @pick<Text>(["```", "~~~", "````"])
    @add_enclosed(fence + @pick<Text>(["", "sql"]), fence, role)
  }
}

fn write_manual(syntax: Syntax, seed: u64) -> Writer {
  var writer = Writer { syntax, rng: random.new(seed), chapters: [Chapter { title: "" }] }
  for _ in 0..writer.rng.below(16) {
    match writer.rng.below(8) {
      0 | 1 => writer.add_heading()
      2 => writer.add_text(writer.pick(decoys))
      3 => writer.add_enclosed("<!-- examples: setup", "-->", :setup)
      4 => writer.add_prose()
      5 => writer.add_listing()
      else => writer.add_examples()
    }
  }

  writer
}

fn read_chapters(markdown: Str, syntax: Syntax) -> List<Chapter> {
  extract(markdown, syntax).sections.map(section => Chapter {
    title: section.title,
    continues: section.continues,
    steps: section.steps.map(step => Written {
      line: step.line,
      role: step.role,
      input: step.input,
      reply: step.expected.reply,
    }),
  })
}

test "a generated manual is extracted as it was written" {
  syntax = each(
    Syntax {},
    Syntax { prompt: "sql> ", continuation: "  -> ", error: "ERROR", wildcard: "…" },
    Syntax { prompt: "$", continuation: "$$" },
    Syntax { prompt: "> ", continuation: "+ " },
    Syntax { prompt: " in> ", continuation: " ..> " },
    Syntax { prompt: "     ? ", continuation: "more ? " },
  )
  line_break = each("\n", "\r\n")
  for seed in 0..300 {
    writer = write_manual(syntax, u64(seed))
    expect read_chapters(writer.lines.join(line_break), syntax) == writer.chapters
  }
}

// Whether most of these can be written depends on the syntax, and on what's around the example.
const new_replies: List<Reply> = [
  :output(""),
  :output("1"),
  :output("  a\n\n\t# b\n==="),
  :output("> a\n- b"),
  :output("a\n```"),
  :output("  ~~~"),
  :output("\t````"),
  :output("a\n  >>> b"),
  :output("... a"),
  :output("a\n... b"),
  :output("$$ a"),
  :output("error: a"),
  :output("<!-- a"),
  :output("a -->"),
  :output("<!--\nExample: skip"),
  :error(""),
  :error("a\n\n  b"),
]

fn new_reply(input: Str, seed: Int) -> Reply {
  new_replies[(input.bytes.sum(byte => Int(byte)) + seed) % new_replies.size]
}

fn shown_lines(reply: Reply, syntax: Syntax) -> List<Text> {
  text: Text = match reply {
    :output(output) => output
    :error(message) => "{syntax.error} {message}"
  }

  text.lines().map(line => copy line)
}

// Writes a step's new reply, and keeps it if the whole manual then reads as it should.
fn Writer.update_slowly(edit self, chapter: Int, at: Int, reply: Reply) -> Decision {
  step = @chapters[chapter].steps[at]
  margin = @lines[step.line - 1].cut_last_text(@syntax.prompt).0
  start = step.line - 1 + step.input.lines().size
  (removed, added) = (shown_lines(step.reply, @syntax), shown_lines(reply, @syntax))
  lines = [
    copy @lines[..start],
    added.map(text => copy "{margin}{text}".trim_end()),
    copy @lines[start + removed.size..],
  ].join([])

  var chapters = copy @chapters
  chapters[chapter].steps[at].reply = reply
  for edit any_chapter in chapters {
    for edit other in any_chapter.steps {
      if other.line > step.line { other.line += added.size - removed.size }
    }
  }

  found = read_chapters(lines.join("\n"), @syntax) catch _ { return :left(:unwritable) }
  if found != chapters { return :left(:unwritable) }
  (@lines, @chapters) = (lines, chapters)
  :updated
}

// Returns a list of one title that has examples, if there are any.
fn Writer.pick_title(edit self) -> List<Text>? {
  chapters = @chapters.filter(chapter => chapter.steps.any(step => step.role is not :setup))
  if chapters.is_empty() { return none }
  [@pick(chapters).title].list()
}

test "a generated manual is updated as it is by reading all of it back after each reply" {
  syntax = each(
    Syntax {},
    Syntax { prompt: "$", continuation: "$$", error: "ERROR" },
    Syntax { prompt: "> ", continuation: "+ " },
  )
  (line_break, has_titles) = (each("\n", "\r\n"), each(false, true))
  for seed in 0..200 {
    var writer = write_manual(syntax, u64(seed))
    sections = if has_titles { writer.pick_title() } else { none }
    examples =
      writer.chapters.flat_map(chapter => chapter.steps).filter(step => step.role is :example)
    result = update(
      writer.lines.join(line_break),
      () => 0,
      (edit _, input) => {
        if examples.any(step => step.input == input) { return new_reply(input, seed) }
        step = writer.chapters
          .flat_map(chapter => chapter.steps)
          .first_where(setup => setup.input == input)
        step?.reply else panic("it's setup")
      },
      syntax,
      only: examples.map(step => step.line),
      sections: sections,
    )

    var decided = List<(Int, Decision)>()
    for chapter in 0..writer.chapters.size {
      if sections?.has(writer.chapters[chapter].title) == false { continue }
      for at in 0..writer.chapters[chapter].steps.size {
        step = writer.chapters[chapter].steps[at]
        reply = new_reply(step.input, seed)
        if step.role is not :example or step.reply == reply { continue }
        decided.push((step.line, writer.update_slowly(chapter, at, reply)))
      }
    }

    expect result.changes.map(change => (Int(change.new_line), change.decision)) == decided
    expect result.text == writer.lines.join(line_break)
  }
}

test "a skip that's lined up with any prompt below it is obeyed, or refused at its line" {
  for seed in 0..300 {
    writer = write_manual(Syntax {}, u64(seed))
    for step in writer.chapters.flat_map(chapter => chapter.steps) {
      if step.role is not :example { continue }
      margin = writer.lines[step.line - 1].cut_last_text(">>> ").0
      var lines = copy writer.lines
      lines.insert(step.line - 1, "{margin}<!-- examples: skip -->")
      document = extract(lines.join("\n")) catch problem {
        expect problem.line == step.line
        continue
      }

      expect document.examples().first_where(example => example.line == step.line + 1)?.role
        == :skipped("")
    }
  }
}

test "a fence can't be closed outside of its quote or item" {
  container = each(Container.all.filter(candidate => not candidate.first.is_blank()))
  closing = each("", container.rest)
  expect extract("{container.first}```\n\n# A\n{closing}```") fails InvalidDocument {
    line: 1,
    mistake: :unclosed_fence,
  }
}
