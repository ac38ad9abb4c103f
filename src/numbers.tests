// What numbered marriages do to the tree and the report, on lists that are written by hand.
import ./gedcom
import ./testing/gedcom_reader { marriage_pointers }
import ./testing/helpers { marriages_as_written, marriages_of, reasons, report_of, tree_of }

test "each number gets a seniority line, and an unnamed relative's path shows it" {
  list = "Rao (m, remarried)\nGita: Rao's second wife\nAnil: Rao's first wife's son"
  expect report_of(list).starts_with("""
    Seniority that the tree has no field for:
      line 2: Gita (line 2) is the second wife of Rao (line 1)
      line 3: Rao's first wife (unnamed, line 3) is the first wife of Rao (line 1)
    """)
  expect tree_of(list).people[3].note == "Connecting relative: Rao's first wife (unnamed, line 3)"
}

test "a number adds nobody" {
  list = "Rao (m, remarried)\nGita: Rao's twelfth wife"
  expect marriages_of(list) == ["Rao+Gita>"] and tree_of(list).people.size == 2
}

test "a second wife is the second spouse, and a number that the tree shows gets its line" {
  expect report_of("Rao (m, remarried)\nGita: Rao's second wife; Rao's second spouse") == """
    Seniority that the tree has no field for:
      line 2: Gita (line 2) is the second wife of Rao (line 1)
      line 2: Gita (line 2) is the second wife of Rao (line 1)
    Settled by the other entries:
      line 2: Gita is Rao's second spouse: Rao's second wife
    """
}

test "a wife is already the first wife only if her husband married once" {
  rest = "\nSita: Rao's wife\nAnil: Sita's son; Rao's first wife's son"
  line = "line 3: Sita (line 2) is the first wife of Rao (line 1)"
  for marks in ["m", "m, remarried"] {
    expect report_of("Rao ({marks}){rest}") == "Seniority that the tree has no field for:\n  {line}"
  }

  // Only a description that adds a link brings in the unnamed mother.
  rest_unnamed = "\nAnil: Rao's son; Rao's first wife's son"
  expect marriages_of("Rao (m){rest_unnamed}") == ["Rao+>Anil"]
  expect marriages_of("Rao (m, remarried){rest_unnamed}") == ["Rao+?>Anil"]
}

test "numbers that the tree already shows come after a line's ranks, in the order they were written" {
  list = """
    Rao (m)
    Sita: Rao's wife
    Ravi (m): Rao's son
    Anil: Rao's son; Ravi's mother's first husband's son; Rao's first wife's son; Rao's second son
    """
  expect report_of(list) == """
    Seniority that the tree has no field for:
      line 4: Anil (line 4) is the second son of Rao (line 1)
      line 4: Rao (line 1) is the first husband of Sita (line 2)
      line 4: Sita (line 2) is the first wife of Rao (line 1)
    """
}

test "one number is one wife, whether she's listed or not" {
  list = """
    Rao (m, remarried)
    Sita: Rao's first wife
    Anil: Rao's second wife's eldest son
    Sunil: Rao's second wife's second son
    """
  expect marriages_of(list) == ["Rao+?>Anil,Sunil", "Rao+Sita>"]
  expect report_of(list)
    .contains("line 4: Rao's second wife (unnamed, line 3) is the second wife of Rao (line 1)")
  expect marriages_of("{list}\nGita: Rao's second spouse") == ["Rao+Gita>Anil,Sunil", "Rao+Sita>"]
}

test "a woman's husbands are numbered too" {
  list = """
    Lakshmi (f, remarried)
    Venkat: Lakshmi's first husband
    Mohan: Lakshmi's second spouse
    Uma: Lakshmi's second husband's daughter
    """
  expect marriages_of(list) == ["Mohan+Lakshmi>Uma", "Venkat+Lakshmi>"]
  expect report_of(list)
    .contains("line 4: Mohan (line 3) is the second husband of Lakshmi (line 1)")
}

test "our own words number a marriage" {
  list = """
    Ravi (m)
    Rao (m, remarried): Ravi's father
    Sita: Ravi's mother; Rao's first bharya
    Gita: Ravi's chinnamma
    Uma: Rao's second bharya's daughter
    """
  expect marriages_of(list) == ["Rao+Gita>Uma", "Rao+Sita>Ravi"]
  expect report_of(list).contains("line 4: Gita (line 4) is the second wife of Rao (line 2)")
}

test "two listed people can't have one number" {
  list = "Rao (m, remarried)\nGita: Rao's second wife\nUma (f): Rao's second wife"
  expect marriages_of(list) == ["Rao+Gita>"]
  expect reasons(list)
    == ["but the second wife of Rao (line 1) would be both Gita (line 2) and Uma (line 3)"]
}

test "one wife can't have two numbers" {
  list = "Rao (m, remarried)\nGita: Rao's third wife; Rao's first wife"
  expect report_of(list).starts_with("""
    Contradictions, left out of the tree:
      line 2: Gita is Rao's first wife
        but Gita (line 2) would be both the third wife and the first wife of Rao (line 1)
    """)
}

test "each partner counts their own marriages" {
  list = "Rao (m, remarried): Gita's first husband\nGita: Rao's second wife"
  expect marriages_of(list) == ["Rao+Gita>"] and reasons(list) == []
}

test "a number that's taken rules out a meaning" {
  list = """
    Ravi (m)
    Rao (m, remarried): Ravi's father
    Sita: Ravi's mother; Rao's first wife
    Gita: Ravi's thalli
    """
  expect marriages_of(list) == ["Rao+Gita>", "Rao+Sita>Ravi"]
  expect report_of(list).ends_with("line 4: Gita is Ravi's thalli: Ravi's father's second wife")
}

test "the numbers hold when two husbands turn out to be one" {
  list = """
    Rao (m, remarried): Ravi's father's son's father
    Ravi (m)
    Gita: Rao's second wife
    """
  expect marriages_of("{list}\nAnil: Ravi's chinnamma's son").has("Rao+Gita>Anil")
  expect reasons("{list}\nUma: Ravi's chinnamma")
    == ["but the second wife of Rao (line 1) would be both Gita (line 3) and Uma (line 4)"]
  expect reasons("{list}; Ravi's father's first wife").size == 1
}

test "someone who married once has no second wife" {
  list = "Rao (m)\nGita: Rao's second wife\nAnil: Rao's son"
  expect marriages_of(list) == ["Rao+>Anil"]
  expect reasons(list)
    == ["but Gita (line 2) would be the second wife of Rao (line 1), who isn't marked as remarried"]

  // An unnamed father may have two wives just if some man is marked, and until he's found to be
  // Rao.
  unnamed = "Ravi (m)\nGita: Ravi's chinnamma"
  expect reasons(unnamed).size == 1 and reasons("{unnamed}\nKiran (m, remarried)") == []
  expect reasons("{unnamed}\nKiran (m, remarried)\nRao: Ravi's father's son's father")
    == ["but Gita (line 2) would be the second wife of Rao (line 4), who isn't marked as remarried"]
}

test "wives with different numbers aren't offered as one, but a wife with none is" {
  list = "Rao (m, remarried)\nSita: Rao's first wife\nAnil: Rao's second wife's son"
  expect not report_of(list).contains("Kept apart")
  expect report_of("{list}\nSunil: Rao's wife's son").ends_with(
    "Rao's wife (unnamed, line 4) may be Rao's second wife (unnamed, line 3) or Sita (line 2)"
  )
}

test "a number says nothing of anyone's age" {
  list = "Rao (m, remarried)\nSita: Rao's first wife\nGita: Rao's second wife; Sita's elder sister"
  expect marriages_of(list).has("?+?>Gita,Sita") and reasons(list) == []
}

test "unnamed wives with different numbers are known to be sisters" {
  list = """
    Rao (m, remarried)
    Sastry: Rao's first wife's father; Rao's second wife's father
    Kamala: Rao's first wife's mother; Rao's second wife's mother
    Anil: Rao's first wife's son
    Sunil: Rao's second wife's son; Anil's cousin
    """
  expect marriages_of(list) == ["Rao+?>Anil", "Rao+?>Sunil", "Sastry+Kamala>?,?"]
  expect report_of(list)
    .ends_with("line 5: Sunil is Anil's cousin: Anil's mother's sibling's child")
}

test "a wife with another number is counted among a wife's sisters, whichever line comes last" {
  var lines: List<Text> = [
    "Gita: Rao's second wife; Sastry's daughter",
    "Sastry (m): Anil's mother's father",
    "Uma: Gita's only sister",
    "Anil: Rao's first wife's son",
  ]

  lines.push(lines.remove(each(0..4)))
  expect marriages_of("Rao (m, remarried)\n{lines.join("\n")}").has("Rao+Uma>Anil")
}

test "a man's marriages are written in the order of their numbers" {
  list = """
    Rao (m, remarried)
    Gita: Rao's second wife
    Sita: Rao's first wife
    Sunil: Rao's second wife's son
    Anil: Rao's first wife's son
    """
  expect marriages_as_written(list) == ["Rao+Sita>Anil", "Rao+Gita>Sunil"]
  expect report_of(list).ends_with("line 5: Sita (line 3) is the first wife of Rao (line 1)")
}

test "a wife with no number is written before a second wife, but not before a first" {
  list = "Rao (m, remarried)\nUma: Rao's wife\nGita: Rao's"
  expect marriages_as_written("{list} second wife") == ["Rao+Uma>", "Rao+Gita>"]
  expect marriages_as_written("{list} first wife") == ["Rao+Gita>", "Rao+Uma>"]
}

fn pointers_in(list: Str) -> List<Text> { marriage_pointers(gedcom.write(tree_of(list))) }

test "a woman's record lists her marriages in order, wherever her husbands are in the list" {
  list = """
    Mohan: Lakshmi's second husband
    Sastry: Lakshmi's father
    Venkat: Lakshmi's first husband
    Lakshmi (f, remarried)
    """
  expect marriages_as_written(list) == ["Mohan+Lakshmi>", "Sastry+>Lakshmi", "Venkat+Lakshmi>"]
  expect pointers_in(list) == ["@F1@", "@F2@", "@F3@", "@F3@ FAMC @F1@"]
}

test "each record is in order, even where no one order of the marriages suits everyone" {
  list = """
    Rao (m, remarried): Gita's first husband; Sita's second husband
    Mohan (m, remarried): Gita's second husband; Sita's first husband
    Sita (f, remarried): Rao's first wife; Mohan's second wife
    Gita (f, remarried): Rao's second wife; Mohan's first wife
    """
  expect marriages_as_written(list) == ["Rao+Sita>", "Rao+Gita>", "Mohan+Gita>", "Mohan+Sita>"]
  expect pointers_in(list) == ["@F1@ @F2@", "@F3@ @F4@", "@F4@ @F1@", "@F2@ @F3@"]
}
