fn texts(vocabulary: Vocabulary, phrase: Str) -> List<Text> {
  vocabulary.meanings(source.split_possessives(phrase)).map(meaning => meaning.text)
}

test "a chain of words has a meaning for each choice along it" {
  expect texts(basic(), "Father's brother's son") == ["father's brother's son"]
  expect texts(basic(), "spouse's parent")
    == ["husband's father", "husband's mother", "wife's father", "wife's mother"]
}

test "a child has two meanings only where the parent's sex isn't given" {
  expect texts(basic(), "sister's son") == ["sister's son"]
  expect texts(basic(), "sibling's son") == ["sibling's son", "sibling's son"]
}

expect texts(basic(), "father's uncle") fails Unreadable { .. }

fn mistakes_in(text: Str) -> List<Text> {
  _ = parse(text) catch e {
    return e.all.map(mistake => "{mistake.line}: {mistake.message}")
  }

  []
}

test "a definition may use words from any line, and have several spellings and meanings" {
  vocabulary = parse("""
    Thatha, తాత = nanna's nanna | kanna amma's nanna
    nanna = father
    kanna amma = mother
    """)
  expect texts(vocabulary, each("thatha", "తాత")) == ["father's father", "mother's father"]
  expect texts(vocabulary, "Kanna Amma's brother") == ["mother's brother"]
}

test "a meaning that's given twice counts once" {
  expect texts(parse("nanna = father | dad\ndad = father"), "nanna") == ["father"]
}

test "a meaning that's given in two wordings counts once" {
  vocabulary = parse("anna = elder brother\nannayya = anna | older brother")
  expect texts(vocabulary, "annayya") == ["elder brother"]
}

test "a line that isn't a definition of a new word is refused" {
  malformed = "expected a definition like \"word = meaning | meaning\""
  expect mistakes_in(each("amma", "amma =", "= mother", "amma = mother |", "a's b = mother"))
    == ["1: {malformed}"]
  expect mistakes_in("Brother = father's son\namma = mother\namma = father's wife") == [
    "1: \"brother\" is a basic word, whose meaning can't be changed",
    "3: \"amma\" is defined on line 2 too. Put | between its meanings",
  ]
}

test "an unknown word is reported once, and so is a circle" {
  expect mistakes_in("a = b's son\nb, c = fahter")
    == ["2: \"fahter\" isn't a kinship word that has been defined"]
  expect mistakes_in("a = father | a's father") == ["1: \"a\" is defined in terms of itself"]
  expect mistakes_in("a = b\nb = a").size == 1
}

test "elder and younger compare a relative with the person they're counted from" {
  vocabulary = parse("bava = elder cousin\ncousin = mother's younger brother's son")
  [meaning] = vocabulary.meanings(["wife", "bava"]) else panic("expected one meaning")
  expect meaning.text == "wife's elder (mother's younger brother's son)"
  expect meaning.seniorities.map(pair => (pair.elder, pair.younger)) == [(2, 3), (4, 1)]
}

test "a rank among other people is no seniority" {
  word = each("elder son", "younger wife", "eldest brother", "youngest daughter")
  meaning = basic().meanings([word])[0]
  expect meaning.seniorities.is_empty() and meaning.rankings == [word]
}
