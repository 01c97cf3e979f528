import doc_examples { Reliance, Report }
import ./shell { Shell, check_lines, checked }

fn reliances(report: Report) -> List<Reliance> {
  report.findings.filter_map(finding => {
    :passed(reliance) = finding.outcome else return none
    reliance
  })
}

test "an example needs just the earlier ones that it fails without" {
  report = check_lines([
    "    >>> set x 1",
    "    >>> set y 1",
    "    >>> raise x 2",
    "    >>> get x\n    3",
    "    >>> get x\n    [...]",
  ])
  expect reliances(report) == [:needs([]), :needs([]), :needs([1]), :needs([1, 3]), :needs([1])]
  expect report.is_ok()
}

test "needs reach into a continued section, and leave out setup" {
  report = check_lines([
    "<!-- examples: setup\n>>> set x 1\n-->",
    "    >>> raise x 1",
    "# Next\n<!-- examples: continues -->\n    >>> get x\n    2",
  ])
  expect reliances(report) == [:needs([]), :needs([4])]
}

test "an example that only passes the first time blames no other" {
  report = checked("    >>> echo $calls\n    [...]\n    >>> echo $calls\n    2")
  expect reliances(report) == [:needs([]), :unsteady]
}

test "without reruns, each input of a chain of sections is evaluated once" {
  manual = "    >>> set x 1\n# Next\n<!-- examples: continues -->\n    >>> raise x 1"
  var shell = Shell {}
  report = shell.check(manual, reruns: false)
  expect shell.sessions() == [["set x 1", "raise x 1"]]
  expect reliances(report) == [:undiagnosed, :undiagnosed]
}
