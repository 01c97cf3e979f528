// What is in a fence, and which fences are read when a language is set.

import doc_examples { InvalidDocument, Syntax, extract }
import ../helpers { causes, verdicts }
import ../shell { checked, updated }
import ./summaries { exchanges, titles }

test "a tab can follow a list item's mark" {
  expect exchanges(["-\t```", "\t>>> a", "\t```"]) == [("a", "")]
}

test "a quote's marks needn't line up" {
  expect exchanges(["> ```", " > >>> a", ">1", "> ```"]) == [("a", "1")]
}

test "a reply keeps its own tabs, and what the margin leaves of one" {
  expect exchanges(["- ```", "  >>> a", "  \t1", "\t2", "  ```"]) == [("a", "\t1\n  2")]
}

test "a fence that's left open in a list doesn't join two sections" {
  expect titles(["- ```", "  a", "# Next", "```sql", ">>> b", "```"]) fails InvalidDocument {
    line: 1,
    mistake: :unclosed_fence,
  }
}

test "a prompt's own leading spaces aren't indentation" {
  syntax = Syntax { prompt: " in> ", continuation: " ..> " }
  expect exchanges(["```", " in> a", " ..> b", "  1", "```"], syntax) == [("a\nb", "  1")]
}

fn fence_verdicts(language: Str, info: Str) -> List<(Int, Text)> {
  report = checked("```{info}\n>>> set a 1\n```", Syntax { language })
  verdicts(report).map(((line, verdict)) => (line, copy verdict))
}

test "a fence can name its language in capitals, in braces or with options" {
  expect fence_verdicts("sql", each("SQL", "sql,linenos", "\{sql}", "\{.sql}", "sql\{1,2}"))
    == [(2, "passed")]
}

test "a fence that only mentions the language isn't read" {
  expect fence_verdicts("sql", each("sqlite", "sql-output", "text,sql")) == []
}

test "a language can have braces of its own" {
  expect fence_verdicts("\{sql}", "\{sql}") == [(2, "passed")]
}

test "a fence is read exactly if its name is the language's, whatever is around the name" {
  (language, same, other) = each<(Text, Text, Text)>(
    ("sql", "sQL", "sqlite"),
    ("SQL", "sql", "mysql"),
    ("c++", "C++", "c"),
    ("a.b", "A.B", "a"),
    ("éa", "éA", "Éa"),
  )
  name = each(language, same, other)
  before = each("", " ", "\{", "\{.", " \{.")
  after = each("", " a", "\ta", ",a", "}", "\{1}", " {language}", ",{language}}")
  expect fence_verdicts(language, before + name + after).is_empty() == (name == other)
}

test "a fence whose first word is just the language is read, whatever is in that word" {
  language = each("\{sql}", "\{.sql}", "sql,a", "sql\{1}", ".sql", ",")
  expect fence_verdicts(language, language + each("", " a")) == [(2, "passed")]
}

test "a line with anything after its marks doesn't close a fence, even if it names no language" {
  expect extract("```\n>>> a\n```{each("\{", "\{}", "\{.", ",a")}") fails InvalidDocument {
    line: 1,
    mistake: :unclosed_fence,
  }
}

test "a fence in a note is read below one that has tildes in it" {
  fences = "    ```\n    x\n    ~~~^~~\n    ```\n    ```sql\n    >>> echo a\n    b\n    ```\n"
  (text, syntax) = ("!!! note\n\n{fences}", each(Syntax { language: "sql" }, Syntax {}))
  expect causes(checked(text, syntax)) == [(8, :outdated)]
  expect updated(text, syntax).text == text.replace("    b\n", "    a\n")
}
