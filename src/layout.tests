// Replaces the whole reply of the example at this line.
fn rewritten(markdown: Str, line: LineNumber, reply: [Text], syntax: Syntax = Syntax {}) -> Text {
  layout = find_layouts(markdown, syntax)[line]
  apply(markdown, [layout.splice(0, layout.reply.size, reply)])
}

test "a reply is replaced, and the blank lines around it stay" {
  expect rewritten("```\n>>> a\n \nb\n\nc \n\t\n>>> d\n```\n", 2, ["x"])
    == "```\n>>> a\n \nx\n\t\n>>> d\n```\n"
}

test "a first reply goes just below the input" {
  expect rewritten("    >>> a\n    ... b\n\nProse.\n", 1, ["x", "", " y"])
    == "    >>> a\n    ... b\n    x\n\n     y\n\nProse.\n"
}

test "a new line has its prompt's margin, with spaces for a list's marker" {
  (first, rest) = each<(Text, Text)>(
    ("\t", "\t"),
    ("      ", "      "),
    (" > >     ", " > >     "),
    (">\t\t", ">\t\t"),
    ("-     ", "      "),
    ("> 10.\t\t", ">    \t\t"),
    ("* >     ", "  >     "),
  )
  expect rewritten("{first}>>> a\n", 1, ["x", "", "y"])
    == "{first}>>> a\n{rest}x\n{rest.trim_end()}\n{rest}y\n"
}

test "a prompt's own leading spaces aren't part of its margin, even within a tab" {
  syntax = Syntax { prompt: " in> " }
  expect rewritten("     in> a", 1, ["x"], syntax) == "     in> a\n    x"
  expect rewritten("\t\tin> a", 1, ["x"], syntax) == "\t\tin> a\n\t   x"
}

test "a byte order mark stays, and isn't part of a margin" {
  expect rewritten("\u{feff}    >>> a\n", 1, ["x"]) == "\u{feff}    >>> a\n    x\n"
}

test "new lines end as the first line does, and the others keep their endings" {
  (first, other) = each<(Text, Text)>(("\r\n", "\n"), ("\n", "\r\n"))
  expect rewritten("```{first}>>> a{other}b{other}```{other}", 2, ["x", "y"])
    == "```{first}>>> a{other}x{first}y{first}```{other}"
}

test "a manual that lacked a final line ending still does" {
  ending = each("\n", "\r\n")
  above = "# A{ending}    >>> a"
  manual = above + each<Text>("", "{ending}    b")
  expect rewritten(manual, 2, ["x"]) == "{above}{ending}    x"
  expect rewritten(manual, 2, []) == above
}

test "unless its last line is then an empty one" {
  expect rewritten("    >>> a\n\n    b", 1, []) == "    >>> a\n"
}
