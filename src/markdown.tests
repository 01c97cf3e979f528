fn describe(lines: [Line]) -> Text { lines.map(line => "{line.number}:{line.text}").join("|") }

fn outline(lines: [Str], syntax: Syntax = Syntax {}) -> List<Text> {
  markdown = lines.join("\n")
  read_blocks(markdown, syntax).map(block => match block {
    :heading(heading) => "heading {heading.line}:{heading.title}"
    :code(code) => "code {describe(code.lines)}"
    :other_language => "other"
    :directive(found) => "directive {found.line}:{found.command} [{describe(found.body)}]"
  })
}

test "headings have hashes or an underline" {
  expect outline(["# One", "  ### Two ##", "## C#", "Four", "====", "Five", "-", "#"]) == [
    "heading 1:One", "heading 2:Two", "heading 3:C#", "heading 4:Four", "heading 6:Five",
    "heading 8:",
  ]
}

test "hashtags, code and horizontal rules aren't headings" {
  expect outline(["#tag", "####### seven", "    # code", "", "---", "---", "- item", "---"]) == []
}

test "an underline makes no heading if it or its title is indented as code" {
  expect outline(["a", "    ==="]) == [] and outline(["    a", "==="]) == []
}

test "a fence takes three marks, and only one of tildes can have backticks after it" {
  expect outline(["``", "~~", "# a"]) == ["heading 3:a"]
  expect outline(["~~~ `x`", "# a", "~~~"]) == ["code 2:# a"]
}

test "a fence hides headings and comments, and only a fence like it closes it" {
  expect outline(["````", "# a", "<!--", "```", "~~~~", "```` x", "    ````", "`````", "# b"])
    == ["code 2:# a|3:<!--|4:```|5:~~~~|6:```` x|7:    ````", "heading 9:b"]
}

test "a code span doesn't open a fence" {
  expect outline(["```a``` is code", "# b"]) == ["heading 2:b"]
}

test "fences in lists and quotes lose their margins" {
  expect outline(["10. ```", "    a", "     b", "    ```"]) == ["code 2:a|3: b"]
  expect outline(["- x", "", "    ~~~", "    a", "    ~~~"]) == ["code 4:a"]
  expect outline(["> - ```", ">   >>> a", ">", ">   ```"]) == ["code 2:>>> a|3:"]
}

test "indented code starts at a prompt, and ends at a line that's a level further out" {
  expect outline(["        >>> a", "", "        1", "    prose", ">>> quote", "\t>>> b"])
    == ["code 1:        >>> a|2:|3:        1", "code 6:\t>>> b"]
}

test "a directive that's indented like the code above it is refused" {
  expect outline(["    >>> a", "    <!-- examples: skip -->"]) fails InvalidDocument {
    line: 2,
    mistake: :directive_in_code,
  }
}

test "a language picks out its own fences" {
  lines = ["```sql x", "a", "```", "```sh", "# b", "```", "```", "c", "```", "    >>> d"]
  expect outline(lines, Syntax { language: "sql" }) == ["code 2:a", "other", "other", "other"]
}

test "an ordinary comment hides what's in it" {
  expect outline(["<!-- old", "# a", "```", "-->", "# b"]) == ["heading 5:b"]
}

test "a directive has a command and a body" {
  expect outline(["<!--examples:skip-->"]) == ["directive 1:skip []"]
  expect outline(["  <!--", "  examples: setup", "  >>> a -->"]) == ["directive 2:setup [3:>>> a ]"]
}

test "a directive can be quoted, but can't share its line" {
  expect outline(["Write `<!-- examples: skip -->` there."]) == []

  line = each(
    "# A <!-- examples: skip -->",
    "<!-- examples: skip --> b",
    "<!-- a --><!-- examples: skip -->",
  )
  expect outline(["", line]) fails InvalidDocument { line: 2, mistake: :directive_shares_line }
}

test "what's never closed is refused" {
  expect outline(["", "```", "a"]) fails InvalidDocument { line: 2, mistake: :unclosed_fence }
  expect outline(["> ```", "", "```"]) fails InvalidDocument { line: 1, mistake: :unclosed_fence }
  expect outline(["", "<!--", "a"]) fails InvalidDocument { line: 2, mistake: :unclosed_comment }
}

test "a byte order mark and CR LF change nothing" {
  expect outline(["\u{feff}# A\r", "```\r", "b\r", "```\r", ""]) == ["heading 1:A", "code 3:b"]
}
