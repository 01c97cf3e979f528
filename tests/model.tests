// Checks generated manuals against a model that runs each example from scratch.

import doc_examples { Cause, Decision, Outcome, Reply, Report, check, extract, update }
import random
import ./helpers { causes, skip, verdicts }

type Kind = setup | shown | skipped
type Operation = set(Int) | add_one | print | nonsense

// What the manual has at the end of a reply. For the last two, the tool's time differs at each
// call.
table Timing | written: Str {
  untimed    | ""
  constant   | " in [...] ms"
  covered    | " in [...] ms"
  uncovered  | " in 0 ms"
}

// `history` has the earlier inputs that this one is entitled to see. A reply of none is an error.
data Input {
  line: Int,
  title: Text,
  kind: Kind,
  operation: Operation,
  timing: Timing,
  reply: Int?,
  history: List<Int>,
  is_after_skip: Bool,
}

data Manual { is_timed: Bool, lines: List<Text> = [], inputs: Map<Int, Input> = Map() }

// The tool has one number, which every operation prints.
fn apply(edit number: Int, operation: Operation) -> Int? {
  match operation {
    :set(value) => number = value
    :add_one => number += 1
    :print => {}
    :nonsense => return none
  }

  number
}

fn Manual.reply_after(self, history: [Int], line: Int) -> Int? {
  var number = 0
  for earlier in history { _ = apply(edit number, @inputs[earlier].operation) }
  apply(edit number, @inputs[line].operation)
}

fn Manual.passes_after(self, history: [Int], line: Int) -> Bool {
  @reply_after(history, line) == @inputs[line].reply and @inputs[line].timing is not :uncovered
}

fn Manual.passes(self, line: Int) -> Bool { @passes_after(@inputs[line].history, line) }

fn Manual.add_input(
  edit self,
  title: Str,
  edit rng: random.Rng,
  edit history: List<Int>,
  edit has_skip: Bool,
) {
  kind: Kind = match rng.below(8) {
    0 => :setup
    1 => :skipped
    else => :shown
  }

  operation: Operation = match rng.below(10) {
    0..=2 => :set(rng.below(3))
    3..=4 => :add_one
    5 => :nonsense
    else => :print
  }

  timing = if @is_timed { Timing.all[rng.below(Timing.all.size)] } else { Timing.untimed }
  if kind is :skipped { @lines.push("<!-- examples: skip -->") }
  @lines.push(if kind is :setup { "<!-- examples: setup" } else { "```" })
  line = @lines.size + 1
  @inputs[line] = Input {
    line,
    title,
    kind,
    operation,
    timing,
    reply: none,
    history,
    is_after_skip: has_skip,
  }

  reply = if rng.below(4) == 0 { some(rng.below(3)) } else { @reply_after(history, line) }
  @inputs[line].reply = reply
  @lines.push(">>> {line}")
  @lines.push(
    if reply is some(number) { "{number}{timing.written}" } else { "error: what?{timing.written}" }
  )
  @lines.push(if kind is :setup { "-->" } else { "```" })
  if kind is :skipped { has_skip = true } else { history.push(line) }
}

fn generate(seed: u64, is_timed: Bool) -> Manual {
  var rng = random.new(seed), manual = Manual { is_timed }, histories = List<(List<Int>, Bool)>()
  for section in 0..1 + rng.below(6) {
    manual.lines.push("# Part {section}")
    var history = List<Int>(), has_skip = false
    if section > 0 and rng.below(3) > 0 {
      earlier = rng.below(section)
      manual.lines.push("<!-- examples: continues Part {earlier} -->")
      (history, has_skip) = histories[earlier]
    }

    for _ in 0..rng.below(6) {
      manual.add_input("Part {section}", edit rng, edit history, edit has_skip)
    }

    histories.push((history, has_skip))
  }

  manual
}

data Session { number: Int = 0, seen: List<Int> = [] }

// How many evaluations there were in all sessions, and the lines of their inputs.
data Calls { count: Int = 0, lines: Set<Int> = Set() }

// Besides evaluating, this watches what each session is given, in the reruns too.
fn Manual.evaluate(self, edit session: Session, text: Str, edit calls: Calls) -> Reply {
  input = @inputs[text.to_int() else panic("an input is its line number")]
  expect input.kind is not :skipped
  expect session.seen
    == input.history.filter(line => @inputs[line].kind is :setup or session.seen.has(line))

  session.seen.push(input.line)
  calls.count += 1
  calls.lines.add(input.line)
  time: Text = match input.timing {
    :untimed => ""
    :constant => " in 1 ms"
    :covered | :uncovered => " in {calls.count} ms"
  }

  if apply(edit session.number, input.operation) is some(n) {
    :output("{n}{time}")
  } else {
    :error("what?{time}")
  }
}

fn Manual.check_text(self, text: Str, sections: List<Text>? = none) -> (Report, Calls) {
  var calls = Calls {}
  report = check(
    text,
    () => Session {},
    (edit session, input) => @evaluate(edit session, input, edit calls),
    sections: sections,
  )
  (report, calls)
}

fn Manual.expect_outcome(self, input: Input, outcome: Outcome) {
  (line, history) = (input.line, input.history)
  examples = history.filter(earlier => @inputs[earlier].kind is :shown)
  if input.kind is :skipped {
    expect outcome is :skipped
    return
  }

  if @passes(line) {
    needs = examples.filter(earlier => not @passes_after(without(history, earlier), line))
    expect outcome is :passed(:needs(lines)) and lines.map(each_line => Int(each_line)) == needs
    return
  }

  :failed(failure) = outcome else panic("line {line} should have failed")
  broken = history.filter(earlier => @inputs[earlier].kind is :setup and not @passes(earlier))
  if broken.first() is some(setup) {
    expect failure.cause is :blocked_by_setup(named) and named == setup
    return
  }

  alone = examples.filter(earlier => @passes_after(without(history, earlier), line))
  with_others = examples.filter(
    first => @passes(first)
      and @passes_after(
        history.filter(other => other < first or not examples.has(other) or not @passes(other)),
        line,
      )
  )
  felt = examples.filter(
    earlier => not @passes(earlier)
      and @reply_after(without(history, earlier), line) != @reply_after(history, line)
  )
  errors = examples.filter(
    earlier => @inputs[earlier].operation is :nonsense and @inputs[earlier].reply is not none
  )

  if input.timing is :uncovered {
    expect failure.cause is :unsteady
  } else if (alone.last() else with_others.last()) is some(culprit) {
    expect failure.cause is :broken_by(named) and named == culprit
  } else if input.timing is :covered {
    expect failure.cause
      == if examples.all(earlier => @passes(earlier)) { :outdated } else { :unsteady }
  } else if felt.first() is some(culprit) {
    expect failure.cause is :affected_by(named) and named == culprit
  } else if errors.first() is some(culprit) {
    expect failure.cause is :after_error(named) and named == culprit
  } else {
    expect failure.cause is :outdated
  }
}

fn without(lines: [Int], omitted: Int) -> List<Int> { lines.filter(line => line != omitted) }

test "every example gets the outcome that it has when it's run from scratch" {
  is_timed = each(false, true)
  for seed in 0..1500 {
    manual = generate(u64(seed), is_timed)
    (report, _) = manual.check_text(manual.lines.join("\n"))
    inputs = manual.inputs.values()
    examples = inputs.filter(input => input.kind is not :setup)
    expect report.findings.map(finding => Int(finding.example.line))
      == examples.map(input => input.line)
    for at, example in examples { manual.expect_outcome(example, report.findings[at].outcome) }

    broken = inputs.filter(input => input.kind is :setup and not manual.passes(input.line))
    expect report.broken_setup.map(setup => Int(setup.step.line)) == broken.map(input => input.line)

    // The text has each failure and each broken setup once, at its own line.
    wrong = inputs.filter(input => input.kind is not :skipped and not manual.passes(input.line))
    problems = report.describe("m")
      .lines()
      .filter(
        line => line.starts_with("m:")
          and not line.starts_with("m: ")
          and not line.contains("note:")
      )
    expect problems.map(line => line.split(':').get(1)?.to_int())
      == wrong.map(input => some(input.line))
  }
}

// Picks some of the titles that have examples, in any order and perhaps with repeats. Returns none
// if there are no examples.
fn Manual.pick_titles(self, seed: Int) -> List<Text>? {
  var rng = random.new(u64(seed) + 1_000_000)
  examples = @inputs.values().filter(input => input.kind is not :setup)
  if examples.is_empty() { return none }
  List.filled_by(1 + rng.below(3), _ => examples[rng.below(examples.size)].title)
}

test "a check of some sections gives them the same outcomes, and runs just what they need" {
  is_timed = each(false, true)
  for seed in 0..1000 {
    manual = generate(u64(seed), is_timed)
    titles = manual.pick_titles(seed) else continue
    text = manual.lines.join("\n")
    (report, calls) = manual.check_text(text, titles)
    inputs = manual.inputs.values()
    examples = inputs.filter(input => input.kind is not :setup)
    expect report.findings.map(finding => Int(finding.example.line))
      == examples.map(input => input.line)
    for at, example in examples {
      if titles.has(example.title) {
        manual.expect_outcome(example, report.findings[at].outcome)
      } else {
        expect report.findings[at].outcome is :skipped
      }
    }

    chosen = inputs.filter(input => titles.has(input.title) and input.kind is not :skipped)
    needed = Set.of(chosen.flat_map(input => input.history + [input.line]))
    expect calls.lines == needed and calls.count <= manual.check_text(text).1.count

    broken = inputs.filter(
      input => input.kind is :setup and needed.has(input.line) and not manual.passes(input.line)
    )
    expect report.broken_setup.map(setup => Int(setup.step.line)) == broken.map(input => input.line)
  }
}

// `left` has the lines of the earlier failures that were left.
fn Manual.decide(self, input: Input, cause: Cause, left: [Int], only: List<Int>?) -> Decision {
  is_named = only?.has(input.line) == true
  is_error = @reply_after(input.history, input.line) is none
  if cause is :blocked_by_setup(_) { return :left(:blocked) }
  if only is not none and not is_named { return :left(:not_named) }
  if not is_named {
    if cause is :broken_by(_) { return :left(:broken) }
    if cause is not :outdated and input.history.any(line => left.has(line)) {
      return :left(:after_failure)
    }

    if input.is_after_skip { return :left(:after_skip) }
    if is_error != (input.reply is none) { return :left(:kind_changed) }
  }

  match input.timing {
    :untimed => :updated
    :constant | :covered => :left(:wildcard)
    :uncovered => :left(:unsteady)
  }
}

test "an update changes the examples that it should, and no other's outcome" {
  (is_timed, has_names, has_titles) = (each(false, true), each(false, true), each(false, true))
  for seed in 0..500 {
    manual = generate(u64(seed), is_timed)
    text = manual.lines.join("\n")
    sections = if has_titles { manual.pick_titles(seed) } else { none }
    (report, check_calls) = (manual.check_text(text).0, manual.check_text(text, sections).1)
    names = verdicts(report).map(((line, _)) => line).filter(line => (line + seed) % 3 > 0)
    only = if has_names { some(names) } else { none }

    var calls = Calls {}
    result = update(
      text,
      () => Session {},
      (edit session, input) => manual.evaluate(edit session, input, edit calls),
      only: only,
      sections: sections,
    )
    expect calls == check_calls

    var lines = copy manual.lines, left = List<Int>(), decided = List<(Int, Decision)>()
    for (line, cause) in causes(report) {
      input = manual.inputs[line]
      if sections?.has(input.title) == false {
        left.push(line)
        continue
      }

      decision = manual.decide(input, cause, left, only)
      decided.push((line, decision))
      if decision is :left(_) {
        left.push(line)
      } else {
        lines[line] = manual.reply_after(input.history, line).map(n => "{n}") else "error: what?"
      }
    }

    expect result.changes.map(change => (Int(change.old_line), change.decision)) == decided
    expect result.text == lines.join("\n")
    expect verdicts(manual.check_text(result.text).0) == verdicts(report).map(((line, verdict)) => {
      (line, if decided.has((line, :updated)) { "passed" } else { verdict })
    })
  }
}

table Fragment    | text: Str {
  line_break      | "\n"
  carriage_return | "\r"
  space           | " "
  indent          | "\n    "
  tab             | "\t"
  prompt          | ">>> "
  example         | "\n    >>> é"
  continuation    | "... "
  fence           | "\n```"
  tildes          | "~~~"
  quote           | "> "
  item            | "1. "
  hash            | "#"
  underline       | "---"
  open_comment    | "<!--"
  close_comment   | "-->"
  setup           | "\n<!-- examples: setup\n>>> a"
  skip            | "\n<!-- examples: skip -->\n"
  continues       | "\n# é\n<!-- examples: continues -->\n"
  wildcard        | "[...]"
  error           | "error:"
  letter          | "é"
}

test "a jumble of Markdown is refused at one of its lines, or has each example at its own prompt" (
  fragments: List<Fragment>,
) {
  markdown = fragments.map(fragment => fragment.text).join("")
  lines = markdown.lines()
  document = extract(markdown) catch problem {
    expect problem.line <= lines.size
    return
  }

  prompts = document.sections.flat_map(section => section.steps).map(step => step.line)
  expect prompts.is_sorted() and Set.of(prompts).size == prompts.size
  expect prompts.all(line => lines[line - 1].contains(">>>"))

  report = check(markdown, () => 0, (edit _, input) => Reply.output(input))
  expect report.findings.size == document.examples().size and not report.describe("m").is_empty()
}

test "an update of a jumble makes just its updated examples pass" (
  fragments: List<Fragment>,
  printed: List<Fragment>,
) {
  markdown = fragments.map(fragment => fragment.text).join("") + "\n    >>> a"
  reply = Reply.output(printed.map(fragment => fragment.text).join(""))
  before = verdicts(check(markdown, () => 0, (edit _, _) => reply) catch _ { return })
  result = update(markdown, () => 0, (edit _, _) => reply, only: before.map(((line, _)) => line))
  after = verdicts(check(result.text, () => 0, (edit _, _) => reply))
  expect after.size == before.size
  for at, (line, verdict) in before {
    change = result.changes.first_where(found => found.old_line == line)
    expect (change is not none) == (verdict == "failed")
    expect after[at].1 == if change?.decision == :updated { "passed" } else { verdict }
    if change is some(found) { expect after[at].0 == found.new_line }
  }
}
