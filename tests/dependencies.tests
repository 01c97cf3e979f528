import doc_examples { Reliance, Reply, Report, check }
import ./registers { Registers, check_lines, evaluate }

fn reliances(report: Report) -> List<Reliance> {
  report.findings.filter_map(finding => {
    :passed(reliance) = finding.outcome else return none
    reliance
  })
}

test "an example needs just the earlier ones that it fails without" {
  report = check_lines([
    "    >>> x = 1",
    "    >>> y = 1",
    "    >>> x += 2",
    "    >>> x\n    3",
    "    >>> x\n    [...]",
  ])
  expect reliances(report) == [:needs([]), :needs([]), :needs([1]), :needs([1, 3]), :needs([1])]
  expect report.is_ok()
}

test "needs reach into a continued section, and leave out setup" {
  report = check_lines([
    "<!-- examples: setup\n>>> x = 1\n-->",
    "    >>> x += 1",
    "# Next\n<!-- examples: continues -->\n    >>> x\n    2",
  ])
  expect reliances(report) == [:needs([]), :needs([4])]
}

test "an example that only passes the first time blames no other" {
  var calls = 0
  report = check(
    "    >>> a\n    [...]\n    >>> b\n    2",
    () => 0,
    (edit _, _) => {
      calls += 1
      Reply.output("{calls}")
    },
  )
  expect reliances(report) == [:needs([]), :unsteady]
}

test "without reruns, each input of a chain of sections is evaluated once" {
  var inputs = List<Text>()
  manual = "    >>> x = 1\n# Next\n<!-- examples: continues -->\n    >>> x += 1"
  report = check(
    manual,
    () => Registers(),
    (edit registers, input) => {
      inputs.push(input)
      evaluate(edit registers, input)
    },
    reruns: false,
  )
  expect inputs == ["x = 1", "x += 1"] and reliances(report) == [:undiagnosed, :undiagnosed]
}
