// What ranks do to the tree and the report, on lists that are written by hand.
import ./testing/helpers { marriages_of, reasons, report_of, tree_of }

test "a ranked relative who's mentioned again is the same person" {
  list = """
    Ravi (m)
    Venkat: Ravi's father's eldest anna
    Lakshmi: Ravi's father's oldest elder brother's wife
    Padma: Ravi's father's second anna's wife
    Anil: Ravi's father's second anna's son
    """
  expect marriages_of(list) == ["?+>Ravi", "?+?>Venkat,?,?", "?+Padma>Anil", "Venkat+Lakshmi>"]
  expect tree_of(list).people[8].note
    == "Connecting relative: Ravi's father's second elder brother (unnamed, line 4)"
  expect report_of(list).ends_with("""
    line 5: Ravi's father's second elder brother (unnamed, line 4) is the second elder brother of Ravi's father (unnamed, line 2)
    """)
}

test "two listed people can't hold one rank" {
  list = "Rao (m)\nVenkat: Rao's eldest son\nSuresh (m): Rao's {each("eldest", "first")} son"
  expect marriages_of(list) == ["Rao+>Venkat"]
  expect reasons(list)
    == ["but the eldest son of Rao (line 1) would be both Venkat (line 2) and Suresh (line 3)"]
}

test "one rank among the same people is one person, however it's worded" {
  wording = each("Kamala's second son", "Sita's second brother", "Ravi's second elder brother")
  list = """
    Rao (m)
    Kamala: Rao's wife
    Suresh: Rao's second son
    Sita: Rao's daughter
    Ravi: Rao's son
    Gita: {wording}'s wife
    """
  expect marriages_of(list).has("Suresh+Gita>") and tree_of(list).people.size == 6
}

test "everyone who's counted with an only brother is that brother" {
  list = """
    Ravi (m)
    Lakshmi: Ravi's mother
    Sita: Lakshmi's younger brother's wife
    Anil: Lakshmi's brother's son
    Prasad: Ravi's mother's only brother
    """
  expect marriages_of(list) == ["+Lakshmi>Ravi", "?+?>Lakshmi,Prasad", "Prasad+Sita>Anil"]
  expect report_of(list)
    .ends_with("line 5: Prasad (line 5) is the only brother of Lakshmi (line 2)")
}

test "a son may be the man himself and not his only brother, until he's known to differ" {
  list = "Rao (m)\nRavi: Rao's son\nPrasad: Ravi's only brother\nGita: Rao's son's wife"
  expect report_of(list).ends_with("(unnamed, line 4) may be Ravi (line 2) or Prasad (line 3)")
  expect marriages_of("{list}\nSita: Ravi's son's mother").has("Prasad+Gita>")
  expect marriages_of("{list}\nSita: Prasad's brother's wife").has("Prasad+Gita>")
}

test "a son with another wife is a man's brother for a rank, but that alone settles no word" {
  list = """
    Rao (m)
    Ravi: Rao's son
    Sita: Ravi's wife
    Gita: Rao's son's wife
    Anil: Gita's son
    Teja: Sita's son; Anil's cousin
    """
  expect report_of(list).starts_with("Ambiguous, so not linked:\n  line 6: Teja is Anil's cousin")
  expect marriages_of("{list}\nPrasad: Ravi's only brother").has("Prasad+Gita>Anil")
}

test "an eldest son has no elder brother, which settles his child's pedananna" {
  list = "Rao (m)\nSuresh: Rao's eldest son\nRavi: Suresh's son\nMurthy: Ravi's pedananna"
  expect report_of(list)
    .ends_with("line 4: Murthy is Ravi's pedananna: Ravi's mother's elder sister's husband")
}

test "a remarried man's sons are counted over all his marriages" {
  list = """
    Rao (m, remarried)
    Sita: Rao's wife
    Kamala: Rao's wife
    Gopal: Sita's eldest son; Rao's eldest son
    Venkat: Kamala's eldest son; Rao's second son
    Padma: Rao's second son's wife
    """
  expect marriages_of(list) == ["Rao+Kamala>Venkat", "Rao+Sita>Gopal", "Venkat+Padma>"]
  expect report_of(list).contains("line 5: Venkat (line 5) is the eldest son of Kamala (line 3)")
  expect reasons(list) == []
}

test "an eldest child who's a boy is the eldest son, and an eldest brother may be younger" {
  list = """
    Rao (m)
    Suresh: Ravi's eldest brother
    Ravi (m): Rao's eldest child
    Gita: Rao's eldest son's wife
    Anil: Suresh's elder son
    """
  expect marriages_of(list) == ["Rao+>Ravi,Suresh", "Ravi+Gita>", "Suresh+>Anil"]
  expect report_of(list)
    .ends_with("line 5: \"elder son\" doesn't say who is compared, so its rank is not kept")
}

test "every son is the one who's both the eldest and the youngest" {
  list = "Rao (m)\nAnil: Rao's son's son\nSita: Rao's eldest son's wife; Rao's youngest son's wife"
  expect marriages_of(list) == ["?+Sita>Anil", "Rao+>?"]
}

test "a rank gives no other child a sex, and adds nobody" {
  list =
    "Rao (m)\nVenkat: Rao's {each("only", "eldest", "third")} son\nKiran: Venkat's elder sibling"
  expect tree_of(list).people.map(person => person.sex) == [:male, :male, none]
  expect marriages_of(list) == ["Rao+>Kiran,Venkat"]
}

test "a reason names the rank that's in the way" {
  list = "Rao (m)\nVenkat: Rao's eldest son"
  expect reasons("{list}\nGopal: Rao's son; Venkat's elder brother") == [
    "but Gopal (line 3) would be older than Venkat (line 2), though Venkat (line 2) is the eldest son of Rao (line 1)",
  ]
  expect reasons("{list}\nSita: Venkat's wife\nGita: Rao's eldest son's wife") == [
    "but Venkat (line 2), who isn't marked as remarried, would be married to both Sita (line 3) and Gita (line 4), since Venkat (line 2) is the eldest son of Rao (line 1)",
  ]
}

test "a rank's order is weighed against the ages of cousins" {
  list = """
    Rao (m)
    Venkat: Rao's eldest son
    Gopal: Rao's son
    Anil: Venkat's elder cousin; Gopal's younger paternal cousin
    """
  expect report_of(list).starts_with("Contradictions")
}

test "nobody is offered as someone whom a rank keeps them from being" {
  list =
    "Rao (m)\nVenkat: Rao's eldest son\nSita: Rao's daughter\nAnil: Sita's younger brother's son"
  expect report_of(list).contains("may be Venkat (line 2)")
  expect not report_of("{list}\nGopal: Sita's elder brother").contains("may be")
}

test "a child is counted once their sex is found, even from a word that stays ambiguous" {
  list = "Rao (m)\nKiran: Rao's child\nSita: Rao's only son's wife\nAnil"
  expect marriages_of(list) == ["?+Sita>", "Rao+>Kiran,?"]
  expect marriages_of("{list}: Kiran's wife's uncle") == ["Kiran+Sita>", "Rao+>Kiran"]
  expect marriages_of("{list}: Kiran's man's mama") == ["Kiran+Sita>", "Rao+>Kiran"]
}

test "a sex that would break a rank is a contradiction" {
  list = "Rao (m)\nVenkat: Rao's only son\nKiran: Rao's child; Anil's uncle\nAnil"
  expect reasons(list) == ["father", "mother"].map(parent => {
    "not Anil's {parent}'s brother: the only son of Rao (line 1) would be both Venkat (line 2) and Kiran (line 3)"
  })

  expect tree_of(list).people[2].sex is none
}

test "children are in the order of their ranks" {
  list = """
    Rao (m)
    Kamala: Rao's wife
    Mohan: Rao's youngest son
    Gopal: Rao's son
    Suresh: Kamala's second son
    Venkat: Rao's first son
    """
  expect marriages_of(list) == ["Rao+Kamala>Venkat,Suresh,Gopal,Mohan"]
  expect report_of(list) == """
    Seniority that the tree has no field for:
      line 3: Mohan (line 3) is the youngest son of Rao (line 1)
      line 5: Suresh (line 5) is the second son of Kamala (line 2)
      line 6: Venkat (line 6) is the eldest son of Rao (line 1)
    """
}

test "any elder brother of a second son is the eldest son" {
  list = """
    Rao (m)
    Suresh: Rao's second son
    Venkat: Suresh's elder brother
    Gopal (m): Suresh's elder brother
    Lakshmi: Suresh's elder brother's wife
    Anil: Rao's eldest son's son
    Gita: Rao's second kodalu
    """
  expect marriages_of(list) == ["Rao+>Venkat,Suresh", "Suresh+Gita>", "Venkat+Lakshmi>Anil"]
  expect report_of(list).starts_with("""
    Contradictions, left out of the tree:
      line 4: Gopal is Suresh's elder brother
        but Suresh (line 2) would have too many elders to be the second son of Rao (line 1)
    """)
}

test "nobody has two numbers, in one count or in two that overlap" {
  expect reasons("Rao (m)\nVenkat: Rao's eldest {each("son", "child")}; Rao's second son").size == 1
  expect reasons("Rao (m)\nVenkat: Rao's third child; Rao's second son") == []
  expect reasons("Rao (m)\nVenkat: Rao's second son\nAnil: Rao's only son's son").size == 1
}

test "a man's second brother is the second son or the third, as their ages say" {
  list = "Rao (m)\nAnil: Ravi's second brother\nSita: Rao's third son's wife\nRavi: Rao's"
  expect marriages_of("{list} son").has("?+Sita>")
  expect marriages_of("{list} eldest son").has("Anil+Sita>")
  expect marriages_of("{list} fourth son") == ["?+Sita>", "Rao+>Anil,?,Ravi"]
}

test "a brother who's older by way of a cousin is counted, whichever line comes last" {
  var lines: List<Text> = [
    "Suresh: Rao's second son",
    "Gopal: Rao's son; Anil's elder paternal cousin",
    "Anil: Kiran's elder paternal cousin",
    "Kiran: Mohan's elder paternal cousin",
    "Mohan: Suresh's elder paternal cousin",
  ]

  lines.push(lines.remove(each(0..5)))
  expect marriages_of("Rao (m)\nSita: Rao's eldest kodalu\n{lines.join("\n")}").has("Gopal+Sita>")
}

test "a rank that the tree already shows settles a word, and gets its line" {
  list = """
    Rao (m)
    Venkat: Rao's eldest child; Ravi's eldest pedananna
    Suresh: Rao's third son
    Ravi: Suresh's son
    """
  expect marriages_of(list) == ["Rao+>Venkat,Suresh", "Suresh+>Ravi"]
  expect report_of(list) == """
    Seniority that the tree has no field for:
      line 2: Venkat (line 2) is the eldest child of Rao (line 1)
      line 2: Venkat (line 2) is the eldest elder brother of Suresh (line 3)
      line 3: Suresh (line 3) is the third son of Rao (line 1)
    Settled by the other entries:
      line 2: Venkat is Ravi's eldest pedananna: Ravi's father's eldest elder brother
    """
}

test "a link that the tree shows doesn't make its rank true" {
  list = "Ravi\nSuresh: Ravi's father\nVenkat: Suresh's elder brother; Ravi's second pedananna"
  expect report_of(list).starts_with("Ambiguous")
  expect report_of("Rao (m)\nAnil: Rao's son; Rao's youngest son\nGopal: Anil's younger brother")
    .starts_with("Contradictions")
}

test "unnamed sons with different numbers are known to be brothers" {
  list = "Rao (m)\nRavi: Rao's second son's son\nAnil: Rao's third son's son; Ravi's cousin"
  expect report_of(list).ends_with("Anil is Ravi's cousin: Ravi's father's sibling's child")
}

test "an eldest son isn't known to be older than a son who may be he" {
  list = """
    Rao (m)
    Anil: Rao's son's son
    Venkat: Rao's eldest son; Anil's father's elder brother
    """
  expect report_of(list).contains("is older than") and not report_of(list).contains("Kept apart")
}

test "children whose ages aren't known are written where the numbers leave room" {
  sons = "Rao (m)\nA: Rao's son\nB: Rao's son\nC: Rao's son"
  expect marriages_of("{sons}\nSecond: Rao's second son") == ["Rao+>Second,A,B,C"]
  expect marriages_of("{sons}\nFourth: Rao's fourth son") == ["Rao+>A,B,C,Fourth"]
  expect marriages_of("Rao (m)\nD: Rao's daughter\nT: Rao's third son\nF: Rao's fourth child")
    == ["Rao+>T,F,D"]
}

test "an elder brother is written before the second son if there's no room after him" {
  list = """
    Rao (m)
    Second: Rao's second son
    Fourth: Rao's fourth son
    A: Fourth's elder brother
    B: Fourth's elder brother; Second's younger brother
    """
  expect marriages_of(list) == ["Rao+>A,Second,B,Fourth"]
}

test "the listed children fit their ranks, even if there's no room for all the unnamed ones" {
  list = """
    Rao (m)
    A: Rao's son
    B: Rao's son
    C: Rao's son
    Third: Rao's third son
    Sita: Third's elder brother's wife
    Anil: Third's elder brother's son
    Teja: Third's elder brother's son
    """
  expect marriages_of(list).has("Rao+>?,?,?,Third,A,B,C")
}

test "a son who's older than the elder of a man's two brothers is that man" {
  list = "Ravi (m)\nGopal: Ravi's second brother\nAnil: Gopal's elder brother"
  expect marriages_of("{list}\nSita: Anil's elder brother's wife").has("Ravi+Sita>")
}

test "a woman's eldest sibling isn't her parents' second son" {
  list = "Rao (m)\nSita: Rao's daughter\nAnil: Sita's eldest sibling; Rao's second son"
  expect reasons(list).size == 1
}

test "two eldests who count each other would be one, whatever other numbers there are" {
  list = "Rao (m)\nA: Rao's second son\nB: Rao's eldest son\nC (m): Rao's eldest child"
  expect reasons(list) == [
    "but the eldest son of Rao (line 1) would be both B (line 3) and C (line 4), since C (line 4) is the eldest child of Rao (line 1)",
  ]
}

test "the listed children fit their ranks, even if two unnamed ones with ranks can't both" {
  list = """
    Rao (m)
    A: Rao's daughter
    B: Rao's son
    C: Rao's second child
    Anil: Rao's eldest daughter's son
    Teja: A's eldest sister's son
    """
  expect marriages_of(list).has("Rao+>C,?,A,B,?")
}

test "an unnamed child is the one sister whom their own youngest sister can't be counted with" {
  list = "Rao (m)\nSita: Rao's child's youngest sister\nGita: Sita's younger sister"
  expect marriages_of(list) == ["Rao+>Sita,Gita"]
}

const implied_eldest = """
  Gita: Rao's eldest daughter; Anil's younger sister
  Anil: Rao's eldest son; Rao's eldest child
  """

test "a rank that the other entries imply has no second holder, and its holder has no elder" {
  list = "Rao (m)\n{implied_eldest}\nKiran: {each("Rao's eldest child", "Anil's elder sibling")}"
  expect marriages_of(list) == ["Rao+>Anil,Gita"]
  expect report_of(list).starts_with("Contradictions, left out of the tree:\n  line 4: Kiran is ")
  expect reasons("Rao (m)\n{implied_eldest}\nKiran: Rao's eldest child")
    == ["but the eldest child of Rao (line 1) would be both Anil (line 3) and Kiran (line 4)"]
}

test "a rank that the other entries imply puts its holder in their place" {
  list = "Rao (m)\nKiran: Rao's child{each("", "; Gita's elder sibling")}\n{implied_eldest}"
  expect marriages_of(list)[0].starts_with("Rao+>Anil,") and reasons(list) == []
  expect report_of(list).count("line 4: Anil (line 4) is the eldest child of Rao (line 1)") == 1
}

const two_wives = """
  Rao (m, remarried)
  Sita: Rao's first wife
  Gita: Rao's second wife
  Ravi (m): Sita's son
  """

test "a rank doesn't rule out a half-brother" {
  list = "{two_wives}\nAnil: Ravi's eldest thammudu"
  expect marriages_of(list) == ["Rao+Gita>", "Rao+Sita>Ravi"]
  expect report_of(list).starts_with("""
    Ambiguous, so not linked:
      line 5: Anil is Ravi's eldest thammudu
        may be Ravi's eldest younger brother
        may be Ravi's eldest (younger (father's son))
    """)
}

test "a rank among half-brothers is unused, and reported" {
  list = "{two_wives}\nAnil: Gita's son; Ravi's eldest younger half-brother"
  expect marriages_of(list) == ["Rao+Gita>Anil", "Rao+Sita>Ravi"]
  expect report_of(list).ends_with("""
    line 5: Ravi (line 4) is older than Anil (line 5): not kept
      line 5: "eldest (younger (father's son))" doesn't say who is compared, so its rank is not kept
    """)
}

test "a man's children fit their ranks, though his second wife is younger than his son" {
  list = """
    Rao (m, remarried)
    Sita: Rao's first wife
    Gita: Rao's second wife; Anil's younger {each("maradalu", "chinna maradalu")}
    Anil: Sita's son
    Kiran: Gita's son
    Sunil: Gita's son; Rao's second son
    """
  expect marriages_of(list) == ["+?>Gita", "?+?>Rao,?", "Rao+Gita>Sunil,Kiran", "Rao+Sita>Anil"]
  expect report_of(list).starts_with("Seniority that the tree has no field for:")
  expect report_of(list).contains("line 6: Sunil (line 6) is the second son of Rao (line 1)")
}

test "the order that's chosen for one parent's children leaves one for the other's" {
  list = """
    Anil: Gita's son
    Kiran: Mani's child
    Sunil: Kiran's parent's second child; Gita's eldest child's parent's son
    Mani
    Gita (f, remarried): Kiran's father's son's daughter
    Rao (m, remarried)
    """
  names = tree_of(list).people[..6].map(person => copy person.name)
  expect names == ["Anil", "Kiran", "Sunil", "Mani", "Gita", "Rao"]
  expect report_of(list).starts_with("""
    Seniority that the tree has no field for:
      line 3: Sunil (line 3) is the second child of Kiran's mother (unnamed, line 5)
      line 3: Gita's eldest child (unnamed, line 3) is the eldest child of Gita (line 5)
    """)
}
