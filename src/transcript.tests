fn read(text: Str, syntax: Syntax = Syntax {}) -> List<(Int, Text, Reply)> {
  var lines = List<Line>()
  for index, line in text.lines() { lines.push(Line { number: index + 1, text: line }) }
  read_exchanges(lines, syntax).map(found => (Int(found.line), found.input, found.reply))
}

test "a reply runs to the next prompt, and may have blank lines or be missing" {
  expect read("Welcome!\n>>> a\n1\n\n  2\n\n>>> b\n>>> c\n3")
    == [(2, "a", :output("1\n\n  2")), (7, "b", :output("")), (8, "c", :output("3"))]
}

test "continuation lines join the input, until the reply has begun" {
  expect read(">>> f(\n...   1\n...\n... )\nok\n... more")
    == [(1, "f(\n  1\n\n)", :output("ok\n... more"))]
}

test "an error's marker counts only at the start of a reply" {
  expect read(">>> a\nerror: no\n  really\n>>> b\nlog\nerror: no")
    == [(1, "a", :error("no\n  really")), (4, "b", :output("log\nerror: no"))]
}

test "a prompt's indentation is taken off the lines below it" {
  expect read("  >>> a\n  ... b\n    1\n  2") == [(1, "a\nb", :output("  1\n2"))]
}

test "a bare prompt is an example only if it has a reply" {
  expect read(">>>\n>>> \n\n>>>\nagain\n>>>") == [(4, "", :output("again"))]
  expect read(">>>   \n...\n") == []
}

test "a reply can begin like a prompt that ends in a space" {
  expect read("$ price\n$5", Syntax { prompt: "$ " }) == [(1, "price", :output("$5"))]
}

test "other tools' markers" {
  sqlite = Syntax { prompt: "sqlite> ", continuation: "   ...> ", error: "Parse error:" }
  expect read("sqlite> select\n   ...> x;\nParse error: no x", sqlite)
    == [(1, "select\nx;", :error("no x"))]

  julia = Syntax { prompt: "julia> ", continuation: "       " }
  expect read("julia> begin\n       end\n\n1", julia) == [(1, "begin\nend", :output("1"))]
}

test "where one marker begins with the other, the longer one wins" {
  expect read(">a\n>>b\n>c", Syntax { prompt: ">", continuation: ">>" }).map(e => e.1)
    == ["a\nb", "c"]
  expect read(">>a\n>b\n>>c", Syntax { prompt: ">>", continuation: ">" }).map(e => e.1)
    == ["a\nb", "c"]
}

test "an empty continuation marker means that the tool has none" {
  expect read(">>> a\n... b", Syntax { continuation: "" }) == [(1, "a", :output("... b"))]
}

test "output can begin like an error marker that ends in a space" {
  expect read(">>> a\nEven\n>>> b\nE odd\n>>> c\nE\nodd", Syntax { error: "E " })
    == [(1, "a", :output("Even")), (3, "b", :error("odd")), (5, "c", :error("odd"))]
}
