import ./testing/helpers { marriages_of, report_of, tree_of }

test "an ambiguous word links nobody, but gives the sex that its meanings share" {
  tree = tree_of("Ravi\nVenkat: Ravi's uncle")
  expect tree.marriages.is_empty() and tree.people.map(person => person.sex) == [none, :male]
  expect tree_of("Ravi\nVenkat: Ravi's wife's uncle").people[0].sex == :male
}

test "later lines can rule out a meaning" {
  list = """
    Venkat: Ravi's mama; Rao's son
    Ravi
    Rao (m)
    Murthy: Ravi's mother's father
    """
  expect report_of(list) == """
    Settled by the other entries:
      line 1: Venkat is Ravi's mama: Ravi's father's sister's husband
    """
  expect marriages_of(list) == ["?+?>?,?", "?+?>Ravi", "Murthy+>?", "Rao+>Venkat", "Venkat+?>"]
}

test "settling one word can settle another that came before it" {
  list = """
    Rao: Ravi's thatha
    Murthy: Ravi's parent's father; Anil's thatha
    Ravi
    Anil: Ravi's father's brother's son
    Sastry: Anil's mother's father
    """
  expect report_of(list) == """
    Settled by the other entries:
      line 1: Rao is Ravi's thatha: Ravi's mother's father
      line 2: Murthy is Ravi's parent's father: Ravi's father's father
      line 2: Murthy is Anil's thatha: Anil's father's father
    """
}

test "a word whose meanings are all ruled out is a contradiction" {
  list = """
    Ravi
    Rao: Anil's thatha
    Murthy: Ravi's thatha
    Sastry: Ravi's mother's father
    Anil: Ravi's brother
    """
  expect report_of(list) == """
    Contradictions, left out of the tree:
      line 3: Murthy is Ravi's thatha
        not Ravi's father's father: the father of Ravi's father (unnamed, line 5) would be both Rao (line 2) and Murthy (line 3)
        not Ravi's mother's father: the father of Ravi's mother (unnamed, line 5) would be both Sastry (line 4) and Murthy (line 3)
    Linked to nobody:
      line 3: Murthy
    Settled by the other entries:
      line 2: Rao is Anil's thatha: Anil's father's father
    """
}

test "a meaning that's merely likely isn't chosen" {
  // Suresh's sister may be married to a brother of Suresh's wife.
  list =
    "Ravi\nSuresh: Ravi's father\nPadma: Suresh's sister\nVenkat: Ravi's mama; Rao's son\nRao (m)"
  expect report_of(list).starts_with("Ambiguous, so not linked:\n  line 4: Venkat is Ravi's mama\n")
  expect marriages_of(list) == ["?+?>Suresh,Padma", "Rao+>Venkat", "Suresh+>Ravi"]
}

test "a meaning that the tree already shows needs no link" {
  list = "Ravi\nSuresh: Ravi's father\nPadma: Suresh's sister\nVenkat: Ravi's mama; Padma's husband"
  expect report_of(list).ends_with("Venkat is Ravi's mama: Ravi's father's sister's husband")
  expect marriages_of(list) == ["?+?>Suresh,Padma", "Suresh+>Ravi", "Venkat+Padma>"]
}

test "a long description adds no placeholder for someone whom shorter ones put there" {
  expect marriages_of("Sita: Ravi's son's mother\nRavi (m)\nAnil: Sita's son; Ravi's son")
    == ["Ravi+Sita>Anil"]
}

test "two mentions of a brother aren't taken for one man" {
  expect marriages_of("Ravi\nAnil: Ravi's brother\nSita: Ravi's brother's wife")
    == ["?+?>Ravi,Anil,?", "?+Sita>"]
}

test "a parent's sex can come from another line" {
  expect marriages_of("Anil: Kiran's son\nKiran: Rao's thatha's wife\nRao") == ["+Kiran>Anil"]
}

test "a word can depend on who is speaking" {
  expect marriages_of("Sita (f)\nAnil: Sita's menalludu") == ["?+>Anil", "?+?>Sita,?"]
  expect marriages_of("Ravi (m)\nAnil: Ravi's menalludu") == ["+?>Anil", "?+?>Ravi,?"]
}

test "a shared name is settled like a word" {
  list = "Kiran (m)\nKiran (f)\nSita: Kiran's wife"
  expect report_of(list).ends_with("Sita is Kiran's wife: Kiran's wife (the Kiran of line 1)")
  expect tree_of(list).marriages[0].husband == 0
}

test "a shared name in someone's own description may mean that person" {
  list = "Ravi: Ravi's father's eldest son\nUma (f)\nRavi: Uma's husband"
  expect marriages_of(list) == ["Ravi+Uma>"] and tree_of(list).people[0].sex == :male
  expect report_of(list) == """
    Ambiguous, so not linked:
      line 1: Ravi is Ravi's father's eldest son
        may be Ravi's father's eldest son (the Ravi of line 1)
        may be Ravi's father's eldest son (the Ravi of line 3)
    Linked to nobody:
      line 1: Ravi
    """
}

test "other entries may settle that someone's own description is about nobody else" {
  list = """
    Ravi: Ravi's father's eldest son; Rao's son
    Ravi (m): Murthy's son
    Rao (m)
    Murthy (m)
    """
  expect marriages_of(list) == ["Murthy+>Ravi", "Rao+>Ravi"]
  expect report_of(list).ends_with("eldest son: Ravi's father's eldest son (the Ravi of line 1)")
}

test "a namesake's son is still another person's, and that description is still a plain one" {
  expect marriages_of("Ravi (m)\nRavi: Ravi's son") == ["Ravi+>Ravi"]
  expect marriages_of("Ravi (m)\nRavi: Ravi's son; Rao's son\nRao (m)") == ["Ravi+>Ravi"]
  list = """
    Ravi [old] (m)
    Ravi [young]: Ravi's son
    Sita: Ravi [young]'s mother; Ravi [old]'s son's mother
    """
  expect marriages_of(list) == ["Ravi+Sita>Ravi"]
}

test "a tag may say whose relative someone is" {
  list = """
    Ravi (m)
    Lakshmi [Ravi's amma]: Ravi's mother
    Lakshmi [Guntur] (f)
    Sita: Lakshmi [Ravi's amma]'s sister
    """
  expect marriages_of(list) == ["+Lakshmi>Ravi", "?+?>Lakshmi,Sita"]
  expect report_of(list) == "Linked to nobody:\n  line 3: Lakshmi [Guntur]"
  expect tree_of(list).people[4].note
    == "Connecting relative: Lakshmi [Ravi's amma]'s father (unnamed, line 4)"
}

test "a tag is only a label, whatever punctuation it holds" {
  list = """
    Ravi (m)
    Lakshmi [Ravi\u{2019}s amma (f)]
    Lakshmi [born: 1950; Guntur (old house)] (f)
    Anil: Lakshmi [born: 1950; Guntur (old house)]'s son; Ravi's son
    """
  expect marriages_of(list) == ["Ravi+Lakshmi>Anil"]
  expect tree_of(list).people.map(person => person.sex) == [:male, none, :female, :male]
  expect report_of(list) == "Linked to nobody:\n  line 2: Lakshmi [Ravi\u{2019}s amma (f)]"
}

test "a line that's only a description may start from any tag" {
  list = """
    Sita [born: 1950] (f)
    Sita [Lakshmi [Guntur]'s akka] (f)
    Sita [born: 1950]'s husband
    Sita [Lakshmi [Guntur]'s akka]'s daughter
    """
  expect tree_of(list).marriages.map(one => (one.husband, one.wife, copy one.children))
    == [(2, 0, []), (none, 1, [3])]
  expect report_of(list) == ""
}

test "a plain description is kept, over an earlier one with several meanings" {
  list = "Ravi\nRao: Ravi's thatha\nSastry: Ravi's mother's father\nMurthy: Ravi's father's father"
  expect report_of(list).starts_with("Contradictions, left out of the tree:\n  line 2: Rao")
}

test "two ambiguous descriptions of one person can settle each other" {
  list = "Ravi\nAnil: Ravi's brother\nRao: Ravi's pedda; Anil's thatha"
  expect report_of(list) == """
    Settled by the other entries:
      line 3: Rao is Ravi's pedda: Ravi's father's father
      line 3: Rao is Anil's thatha: Anil's father's father
    """
}

test "a meaning stays open if an uncle's marriage to his niece would allow it" {
  list = "Ravi\nAnil: Ravi's father's brother's son\nRao: Ravi's pedda; Anil's thatha"
  expect report_of(list).starts_with("Ambiguous") and not report_of(list).contains("Settled")
}

test "of two ambiguous descriptions that can't both be true, the later is left out" {
  expect report_of("Ravi: Rao's thatha\nRao: Ravi's thatha") == """
    Contradictions, left out of the tree:
      line 2: Rao is Ravi's thatha
        not Ravi's father's father: Ravi (line 1) couldn't then be Rao's thatha
        not Ravi's mother's father: Ravi (line 1) couldn't then be Rao's thatha
    Ambiguous, so not linked:
      line 1: Ravi is Rao's thatha
        may be Rao's father's father
        may be Rao's mother's father
    Linked to nobody:
      line 1: Ravi
      line 2: Rao
    """
}

test "a description that's left out as contradictory settles no other" {
  // Line 2 can't be true. Without it, nothing says which thatha or which mama is meant.
  list = "Rao (m): Ravi's thatha\nRavi (m): Venkat's thatha\nVenkat: Ravi's mama; Rao's son"
  expect report_of(list).starts_with("Contradictions, left out of the tree:\n  line 2: Ravi")
  expect marriages_of(list) == ["Rao+>Venkat"]
}

test "a description isn't left out for the sake of one that's left out too" {
  expect report_of("Ravi: Sita's spouse; Sita's parent\nSita: Ravi's spouse").starts_with("""
    Contradictions, left out of the tree:
      line 1: Ravi is Sita's parent
        not Sita's father: Ravi (line 1) couldn't then be Sita's spouse
        not Sita's mother: Ravi (line 1) couldn't then be Sita's spouse
    Ambiguous
    """)
}

test "children are in order of seniority, whatever the order of the list" {
  list = "C: B's younger sister\nD: C's younger brother\nB\nA: B's elder brother"
  expect marriages_of(list) == ["?+?>A,B,C,D"]
}

test "seniority can't go in a circle" {
  list = "A\nB: A's elder brother\nC: B's elder brother; A's younger brother"
  expect report_of(list).contains("""
    line 3: C is A's younger brother
        but A (line 1) would be older than themselves
    """)
}

test "seniority rules out a meaning" {
  list = "Ravi\nSuresh: Ravi's father\nVenkat: Suresh's elder brother; Ravi's babai"
  expect report_of(list).ends_with("Ravi's babai: Ravi's mother's younger sister's husband")
}

test "seniority that's lost, or is only an order, is reported" {
  list = """
    Ravi (m)
    Venkat: Ravi's father's elder brother
    Anil: Venkat's eldest son; Ravi's younger paternal cousin
    """
  expect report_of(list) == """
    Seniority that the tree has no field for:
      line 2: Venkat (line 2) is older than Ravi's father (unnamed, line 2): kept only as the order of the children
      line 3: Ravi (line 1) is older than Anil (line 3): not kept
      line 3: Anil (line 3) is the eldest son of Venkat (line 2)
    """
}

test "the younger of someone's elder brothers is still older than they are" {
  list = "Ravi\nAnil: Ravi's younger anna"
  expect marriages_of(list) == ["?+?>Anil,Ravi"]
  expect report_of(list) == """
    Seniority that the tree has no field for:
      line 2: Anil (line 2) is older than Ravi (line 1): kept only as the order of the children
      line 2: "younger elder brother" doesn't say who is compared, so its rank is not kept
    """
}

test "a rank among elders rules out none of a word's meanings" {
  expect marriages_of("Ravi\nAnil: Ravi's younger bava") == []
}

test "the younger of someone's elders may be a brother, though the word covers a cousin too" {
  words = each("younger annayya", "elder thambi", "elder annayya", "younger thambi")
  list = "Ravi (m)\nAnil: Ravi's {words}"
  expect marriages_of(list) == []
  expect report_of(list).starts_with("Ambiguous") and report_of(list).count("may be") == 2
}

test "the younger of someone's elders is their brother, if the two have one father" {
  list = "Ravi (m)\nSuresh: Ravi's father\nAnil: Ravi's younger annayya; Suresh's son"
  expect marriages_of(list) == ["Suresh+>Anil,Ravi"]
  expect report_of(list) == """
    Seniority that the tree has no field for:
      line 3: Anil (line 3) is older than Ravi (line 1): kept only as the order of the children
      line 3: "younger elder brother" doesn't say who is compared, so its rank is not kept
    Settled by the other entries:
      line 3: Anil is Ravi's younger annayya: Ravi's younger elder brother
    """
}

test "younger picks a meaning of a word that leaves open who is older" {
  list = "Ravi\nAnil: Ravi's younger sodarudu"
  expect marriages_of(list) == ["?+?>Ravi,Anil"]
  expect report_of(list).count("is older than") == 1
}

test "a remarried man gives no unnamed woman a second marriage" {
  list = """
    Ravi (m)
    Lakshmi: Ravi's father's wife
    Suresh: Ravi's mother's husband
    Rao (m, remarried)
    """
  expect marriages_of(list) == ["Suresh+Lakshmi>Ravi"] and tree_of(list).people.size == 4
  expect report_of(list) == "Linked to nobody:\n  line 4: Rao"
}

test "a remarried woman gives no unnamed man a second marriage" {
  expect marriages_of("Ravi (m)\nLakshmi: Ravi's father's wife\nGita (f, remarried)")
    == ["?+Lakshmi>Ravi"]
}

test "an unnamed relative may have remarried if someone of their sex has" {
  list = "Ravi (m)\nLakshmi: Ravi's father's wife\nRao (m, remarried)"
  expect marriages_of(list) == ["?+>Ravi", "?+Lakshmi>"]
  expect report_of(list).contains("may be Lakshmi (line 2)")
}

test "a bare (remarried) counts for both sexes, even if a kinship word gives one" {
  list = "Ravi (m)\nSuresh: Ravi's mother's husband\nKiran (remarried)"
  expect marriages_of(list) == ["+?>Ravi", "Suresh+?>"]
  expect report_of(list).contains("may be Suresh (line 2)")
  expect marriages_of("{list}: Ravi's uncle") == ["+?>Ravi", "Suresh+?>"]
  expect marriages_of("{list}: Ravi's son") == ["+?>Ravi", "Ravi+>Kiran", "Suresh+?>"]
}

test "an unnamed woman's second husband is a contradiction if only men have remarried" {
  list = "Ravi\nSuresh: Ravi's mother's husband\nRao (m, remarried): Ravi's mother's husband"
  expect report_of(list) == """
    Contradictions, left out of the tree:
      line 3: Rao is Ravi's mother's husband
        but Ravi's mother (unnamed, line 2), who isn't marked as remarried, would be married to both Suresh (line 2) and Rao (line 3)
    Linked to nobody:
      line 3: Rao
    """
}

test "a man's marriage to his granddaughter is a contradiction" {
  list = "Suresh (m): Sita's father\nRao (m, remarried): Suresh's father\nSita (f): Rao's wife"
  expect marriages_of(list) == ["Rao+>Suresh", "Suresh+>Sita"]
  expect report_of(list) == """
    Contradictions, left out of the tree:
      line 3: Sita is Rao's wife
        but Sita (line 3) would be married to an ancestor, Rao (line 2)
    """
}

test "a link between generations can't make a wife her husband's ancestor" {
  list = """
    Anil (m): Kamala's husband
    Suresh (m): Anil's father
    Kamala (f, remarried): Rao's mother
    Rao (m): Suresh's father
    """
  expect marriages_of(list) == ["+Kamala>Rao", "Anil+Kamala>", "Suresh+>Anil"]
  expect report_of(list) == """
    Contradictions, left out of the tree:
      line 4: Rao is Suresh's father
        but Anil (line 1) would be married to an ancestor, Kamala (line 3)
    Kept apart, since nothing says that they're one person:
      Rao's father (unnamed, line 3) may be Anil (line 1)
    """
}

test "nobody marries an unnamed ancestor" {
  list = "Ravi (m)\nKiran (m, remarried)\nSita: Ravi's daughter; Ravi's father's wife"
  expect marriages_of(list) == ["Ravi+>Sita"]
  expect report_of(list) == """
    Contradictions, left out of the tree:
      line 3: Sita is Ravi's father's wife
        but Sita (line 3) would be married to an ancestor, Ravi's father (unnamed, line 3)
    Linked to nobody:
      line 2: Kiran
    """
}

test "a man's wife isn't taken for the granddaughter who's named after her" {
  list = """
    Rao (m, remarried): Lakshmi's husband
    Kamala (f)
    Suresh: Rao's son; Kamala's son
    Lakshmi [Guntur] (f)
    Lakshmi [baby]: Suresh's daughter
    """
  expect marriages_of(list) == ["Rao+Kamala>Suresh", "Rao+Lakshmi>", "Suresh+>Lakshmi"]
  expect report_of(list) == """
    Settled by the other entries:
      line 1: Rao is Lakshmi's husband: Lakshmi [Guntur]'s husband (the Lakshmi of line 4)
    """
}
