import ./helpers { report_of }

test "an unnamed brother is offered as each brother whom he could be" {
  list = """
    Ravi
    Anil: Ravi's brother
    Kiran: Ravi's brother; Gita's husband
    Gita
    Padma: Ravi's sister
    Sita: Ravi's brother's wife
    Teja: Ravi's brother's son
    """
  expect report_of(list) == """
    Kept apart, since nothing says that they're one person:
      Ravi's brother (unnamed, line 6) may be Anil (line 2)
      Ravi's brother (unnamed, line 7) may be Anil (line 2) or Kiran (line 3) or Ravi's brother (unnamed, line 6)
    """
}

test "the mother of a remarried man's child is offered as each of his wives" {
  expect report_of("Rao (remarried)\nSita: Rao's wife\nGita: Rao's wife\nRavi: Rao's son") == """
    Kept apart, since nothing says that they're one person:
      Ravi's mother (unnamed, line 4) may be Sita (line 2) or Gita (line 3)
    """
}

test "someone who is linked to nobody is reported" {
  expect report_of("Ravi\nSita: Ravi's wife\nAnil is the son of Ravi")
    == "Linked to nobody:\n  line 3: Anil is the son of Ravi"
}
