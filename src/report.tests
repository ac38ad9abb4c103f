import ./testing/helpers { reasons, report_of }

test "an unnamed brother is offered as each brother whom he could be" {
  list = """
    Ravi
    Anil: Ravi's brother
    Kiran: Ravi's brother; Gita's husband
    Gita
    Padma: Ravi's sister
    Sita: Ravi's brother's wife
    Teja: Ravi's brother's son
    """
  expect report_of(list) == """
    Kept apart, since nothing says that they're one person:
      Ravi's brother (unnamed, line 6) may be Anil (line 2)
      Ravi's brother (unnamed, line 7) may be Anil (line 2) or Kiran (line 3) or Ravi's brother (unnamed, line 6)
    """
}

test "the mother of a remarried man's child is offered as each of his wives" {
  expect report_of("Rao (remarried)\nSita: Rao's wife\nGita: Rao's wife\nRavi: Rao's son") == """
    Kept apart, since nothing says that they're one person:
      Ravi's mother (unnamed, line 4) may be Sita (line 2) or Gita (line 3)
    """
}

test "she's offered as an unnamed wife too, whichever of them is met first" {
  (son, in_law) = ("Ravi: Rao's son", "Anil: Rao's wife's brother")
  expect report_of("Rao (m, remarried)\n{son}\n{in_law}") == """
    Kept apart, since nothing says that they're one person:
      Ravi's mother (unnamed, line 2) may be Rao's wife (unnamed, line 3)
    """
  expect report_of("Rao (m, remarried)\n{in_law}\n{son}'s brother") == """
    Kept apart, since nothing says that they're one person:
      Rao's son's mother (unnamed, line 3) may be Rao's wife (unnamed, line 2)
    """
}

test "a remarried parent's children aren't made half-siblings without a word" {
  list = "Rao (m, remarried)\nRavi: Rao's son\nAnil: Rao's son\nPadma: Rao's daughter"
  expect report_of(list) == """
    Kept apart, since nothing says that they're one person:
      Anil's mother (unnamed, line 3) may be Ravi's mother (unnamed, line 2)
      Padma's mother (unnamed, line 4) may be Ravi's mother (unnamed, line 2) or Anil's mother (unnamed, line 3)
    """
  expect report_of("{list}; Ravi's sister; Anil's sister") == ""
}

test "someone who is linked to nobody is reported" {
  expect report_of("Ravi\nSita: Ravi's wife\nAnil is the son of Ravi")
    == "Linked to nobody:\n  line 3: Anil is the son of Ravi"
}

const two_mothers =
  "but the mother of Ravi (line 3) would be both Lakshmi (line 1) and Sita (line 2)"

test "a second mother gets the same reason as a second father" {
  expect reasons("Lakshmi (f)\nSita (f)\nRavi: Lakshmi's son; Sita's son") == [two_mothers]
  expect reasons("Lakshmi (f)\nSita: Lakshmi's sister\nRavi: Lakshmi's son; Sita's son")
    == [two_mothers]
  expect reasons("Rao (m)\nMurthy (m)\nRavi: Rao's son; Murthy's son")
    == ["but the father of Ravi (line 3) would be both Rao (line 1) and Murthy (line 2)"]
}

test "a woman isn't called a father, even if her sex is found after the contradiction" {
  list = """
    Lakshmi (f)
    Sita: Rao's parent's sister
    Ravi: Lakshmi's son; Rao's son; Sita's son
    Rao (m)
    """
  expect reasons(list) == [two_mothers]
}

test "a longer description from a woman gets its real reason" {
  expect reasons("Ravi (m)\nSita: Ravi's mother; Gita's daughter's daughter\nGita: Ravi's daughter")
    == ["but Gita's daughter (unnamed, line 2) would be their own ancestor"]
}

test "a meaning that starts from a woman is ruled out for its real reason" {
  list = """
    Ravi (m): Lakshmi's son
    Lakshmi [Guntur] (f)
    Lakshmi [Warangal] (f)
    Lakshmi [Eluru]: Ravi's daughter
    """
  expect reasons(list) == [
    "not Lakshmi [Eluru]'s son (the Lakshmi of line 4): Ravi (line 1) would be their own ancestor",
  ]
  expect reasons("Sita (f): Ravi's daughter\nRavi (m): Sita's manavadu") == [
    "not Sita's son's son: Sita's son (unnamed, line 2) would be their own ancestor",
    "not Sita's daughter's son: Sita's daughter (unnamed, line 2) would be their own ancestor",
  ]
}

test "someone whose sex isn't known isn't blamed for the one that was tried first" {
  expect reasons("Kiran: Kiran's daughter") == ["but Kiran (line 1) would be their own ancestor"]
  expect reasons("Kiran\nRao: Kiran's son's father's husband")
    == ["but Kiran's son's father (unnamed, line 2) would be both a man and a woman"]
}

test "a real clash of sexes names the person whose sex clashes" {
  expect reasons("Sita (f)\nPadma (f): Sita's son")
    == ["but Padma (line 2) would be both a man and a woman"]
  expect reasons("Sita (f)\nRao: Sita's son's husband")
    == ["but Sita's son (unnamed, line 2) would be both a man and a woman"]
  expect reasons("Ravi (m)\nRao: Ravi's husband's father")
    == ["but Ravi (line 1) would be both a man and a woman"]
  expect reasons("Ravi (m): Ravi's daughter")
    == ["but Ravi (line 1) would be both a man and a woman"]
}

test "each used rank gets a line, and is in an unnamed relative's path" {
  expect report_of("Ravi\nSita: Ravi's oldest anna's first daughter") == """
    Seniority that the tree has no field for:
      line 2: Ravi's eldest elder brother (unnamed, line 2) is older than Ravi (line 1): kept only as the order of the children
      line 2: Sita (line 2) is the eldest daughter of Ravi's eldest elder brother (unnamed, line 2)
      line 2: Ravi's eldest elder brother (unnamed, line 2) is the eldest elder brother of Ravi (line 1)
    """
}

test "a reason doesn't repeat a description just to respell its rank" {
  expect reasons("Rao (m)\nSita (f): Rao's {each("eldest", "oldest", "first")} son")
    == ["but Sita (line 2) would be both a man and a woman"]
}

test "a reason doesn't repeat a description of a first wife, or call her the eldest" {
  expect report_of("Rao (m)\nAnil (m): Rao's first wife").starts_with("""
    Contradictions, left out of the tree:
      line 2: Anil is Rao's first wife
        but Anil (line 2) would be both a man and a woman
    """)
}
