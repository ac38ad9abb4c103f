fn mistakes_in(text: Str) -> List<Text> {
  _ = parse(text) catch e {
    return e.all.map(mistake => "{mistake.line}: {mistake.message}")
  }

  []
}

test "a line has a name, and may have a tag and marks" {
  [ravi, lakshmi] = parse("Ravi Kumar\nLakshmi [Warangal] (F, remarried)").entries
    else panic("expected two entries")
  expect ravi == Entry { line: Line { number: 1, text: "Ravi Kumar" }, name: "Ravi Kumar" }
  expect lakshmi.name == "Lakshmi" and lakshmi.tag == "Warangal"
  expect lakshmi.sex == :female and lakshmi.is_remarried
}

test "every bad line is reported" {
  expect mistakes_in("Ravi (m, f)\nSita\nAnil (m) [2]") == [
    "1: unexpected \"f\": the marks are m or f, and remarried. A tag goes in [ ]",
    "3: expected a name, then any [tag], then any (marks)",
  ]
}
