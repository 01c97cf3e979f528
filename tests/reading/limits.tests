// Manuals that show the worst of README.md's limits. These aren't rules, so if a change mends one,
// take it out of both places.

import doc_examples { Syntax }
import ../shell { checked, updated }
import ./summaries { exchanges }

test "an update deletes some text that isn't a reply" {
  (prompt, text) = each<(Text, Text)>(
    (">>> ", "1.  Print it:\n\n    >>> echo a\n    a\n\n    Lost.\n"),
    (">>> ", "!!! note\n\n    >>> echo a\n    a\n\n    Lost.\n"),
    (" >>> ", "!!! note\n\n        >>> set a 1\n\n    Lost.\n"),
    (">>> ", "!!! note\n\n    ~~~^~~\n\n        >>> echo a\n        a\n\n    Lost.\n"),
    (">>> ", "    >>> echo a\n    a\n    >>>echo Lost.\n    Lost.\n"),
    (">>> ", "````markdown\n```\n>>> echo a\na\n```\nLost.\n````\n"),
  )
  result = updated(text, Syntax { prompt })
  expect result.describe("m").ends_with("1 updated, 0 left") and not result.text.contains("Lost.")
}

test "some examples aren't read" {
  (syntax, text) = each<(Syntax, Text)>(
    (Syntax {}, "    >>>a"),
    (Syntax {}, "    >>>\u{a0}a"),
    (Syntax { language: "sql" }, "!!! note\n\n    ~~~^~~\n\n    ```sql\n    >>> a\n    ```"),
    (
      Syntax { language: "sql" },
      "- Write:\n\n    ```yaml\n      ```\n    ```\n\n    ```sql\n    >>> a\n    ```",
    ),
    (
      Syntax { prompt: "$ ", language: "sql" },
      "1.  It costs\n    $ 5 a month:\n\n    ```sql\n    $ a\n    ```",
    ),
    (Syntax {}, "> - Type:\n>\n>     >>> a"),
    (Syntax {}, "<pre>\n>>> a\n</pre>"),
    (Syntax { prompt: "> " }, "- An item\n\n    > a"),
    (Syntax { prompt: "> " }, "-\n\n    > a"),
    (Syntax { prompt: "> " }, "<div>\n- x\n</div>\n\n    > a"),
  )
  expect exchanges([text], syntax) == []
}

test "a skip that's written around its examples skips the next block" {
  expect checked("<!-- examples: skip\n>>> a\n-->\n\n    >>> b").counts().skipped == 1
}
