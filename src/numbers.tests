// What numbered marriages do to the tree and the report, on lists that are written by hand.
import ./helpers { marriages_of, report_of, tree_of }

test "each number gets a seniority line, and an unnamed relative's path shows it" {
  list = "Rao (m, remarried)\nGita: Rao's second wife\nAnil: Rao's first wife's son"
  expect report_of(list).starts_with("""
    Seniority that the tree has no field for:
      line 2: Gita (line 2) is the second wife of Rao (line 1)
      line 3: Rao's first wife (unnamed, line 3) is the first wife of Rao (line 1)
    """)
  expect tree_of(list).people[3].note == "Connecting relative: Rao's first wife (unnamed, line 3)"
}

test "a number adds nobody" {
  list = "Rao (m, remarried)\nGita: Rao's twelfth wife"
  expect marriages_of(list) == ["Rao+Gita>"] and tree_of(list).people.size == 2
}

test "a second wife is the second spouse, and a number that the tree shows gets its line" {
  expect report_of("Rao (m, remarried)\nGita: Rao's second wife; Rao's second spouse") == """
    Seniority that the tree has no field for:
      line 2: Gita (line 2) is the second wife of Rao (line 1)
      line 2: Gita (line 2) is the second wife of Rao (line 1)
    Settled by the other entries:
      line 2: Gita is Rao's second spouse: Rao's second wife
    """
}

test "a wife is already the first wife only if her husband married once" {
  rest = "\nSita: Rao's wife\nAnil: Sita's son; Rao's first wife's son"
  line = "line 3: Sita (line 2) is the first wife of Rao (line 1)"
  for marks in ["m", "m, remarried"] {
    expect report_of("Rao ({marks}){rest}") == "Seniority that the tree has no field for:\n  {line}"
  }

  // Only a description that adds a link brings in the unnamed mother.
  rest_unnamed = "\nAnil: Rao's son; Rao's first wife's son"
  expect marriages_of("Rao (m){rest_unnamed}") == ["Rao+>Anil"]
  expect marriages_of("Rao (m, remarried){rest_unnamed}") == ["Rao+?>Anil"]
}
