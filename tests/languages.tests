// Which fences are read when a language is set.

import doc_examples { InvalidDocument, Syntax, check, extract }
import ./registers { Registers, evaluate, verdicts }

fn fence_verdicts(language: Str, info: Str) -> List<(Int, Text)> {
  report = check("```{info}\n>>> a = 1\n```", () => Registers(), evaluate, Syntax { language })
  verdicts(report).map(((line, verdict)) => (line, copy verdict))
}

test "a fence can name its language in capitals, in braces or with options" {
  expect fence_verdicts("sql", each("SQL", "sql,linenos", "\{sql}", "\{.sql}", "sql\{1,2}"))
    == [(2, "passed")]
}

test "a fence that only mentions the language isn't read" {
  expect fence_verdicts("sql", each("sqlite", "sql-output", "text,sql")) == []
}

test "a language can have braces of its own" {
  expect fence_verdicts("\{sql}", "\{sql}") == [(2, "passed")]
}
