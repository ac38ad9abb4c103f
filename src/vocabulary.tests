fn texts(vocabulary: Vocabulary, phrase: Str) -> List<Text> {
  vocabulary.meanings(source.split_possessives(phrase)).map(meaning => meaning.text)
}

test "a chain of words has a meaning for each choice along it" {
  expect texts(basic(), "Father's brother's son") == ["father's brother's son"]
  expect texts(basic(), "spouse's parent")
    == ["husband's father", "husband's mother", "wife's father", "wife's mother"]
}

test "a child has two meanings only where the parent's sex isn't given" {
  expect texts(basic(), "sister's son") == ["sister's son"]
  expect texts(basic(), "sibling's son") == ["sibling's son", "sibling's son"]
}

expect texts(basic(), "father's uncle") fails Unreadable { .. }

fn mistakes_in(text: Str) -> List<Text> {
  _ = parse(text) catch e {
    return e.all.map(mistake => "{mistake.line}: {mistake.message}")
  }

  []
}

test "a definition may use words from any line, and have several spellings and meanings" {
  vocabulary = parse("""
    Thatha, తాత = nanna's nanna | kanna amma's nanna
    nanna = father
    kanna amma = mother
    """)
  expect texts(vocabulary, each("thatha", "తాత")) == ["father's father", "mother's father"]
  expect texts(vocabulary, "Kanna Amma's brother") == ["mother's brother"]
}

test "a meaning that's given twice counts once" {
  expect texts(parse("nanna = father | dad\ndad = father"), "nanna") == ["father"]
}

test "a meaning that's given in two wordings counts once" {
  vocabulary = parse("anna = elder brother\nannayya = anna | older brother")
  expect texts(vocabulary, "annayya") == ["elder brother"]
}

test "a line that isn't a definition of a new word is refused" {
  malformed = "expected a definition like \"word = meaning | meaning\""
  expect mistakes_in(each("amma", "amma =", "= mother", "amma = mother |", "a's b = mother"))
    == ["1: {malformed}"]
  expect mistakes_in("Brother = father's son\namma = mother\namma = father's wife") == [
    "1: \"brother\" is a basic word, whose meaning can't be changed",
    "3: \"amma\" is defined on line 2 too. Put | between its meanings",
  ]
}

test "an unknown word is reported once, and so is a circle" {
  expect mistakes_in("a = b's son\nb, c = fahter")
    == ["2: \"fahter\" isn't a kinship word that has been defined"]
  expect mistakes_in("a = father | a's father") == ["1: \"a\" is defined in terms of itself"]
  expect mistakes_in("a = b\nb = a").size == 1
}

test "elder and younger compare a relative with the person they're counted from" {
  vocabulary = parse("bava = elder cousin\ncousin = mother's younger brother's son")
  [meaning] = vocabulary.meanings(["wife", "bava"]) else panic("expected one meaning")
  expect meaning.text == "wife's elder (mother's younger brother's son)"
  expect meaning.seniorities.map(pair => (pair.elder, pair.younger)) == [(2, 3), (4, 1)]
}

test "a rank among other people is no seniority" {
  word = each("elder son", "younger wife", "oldest wife", "youngest mother")
  meaning = basic().meanings([word])[0]
  expect meaning.seniorities.is_empty() and meaning.unused_ranks == [word]
}

test "elder and younger are unused ranks if a meaning says who is older, and none disagrees" {
  (older, younger) = each(("elder", "younger"), ("younger", "elder"))
  leaning = each("{older} brother", "man's {older} brother", "{older} sister's {older} brother")
  others = "sibling | father's brother's son | wife"
  vocabulary = parse("a = {leaning} | {others}\nb = a | {younger} sister")
  prefix = each("elder", "younger")
  ranked = vocabulary.meanings(["{prefix} a"])
  expect ranked.map(one => Meaning { ..one, text: "", unused_ranks: [] })
    == vocabulary.meanings(["a"]).map(one => Meaning { ..one, text: "" })
  expect ranked.all(meaning => meaning.unused_ranks.size == 1)
  expect vocabulary.meanings(["{prefix} b"]).flat_map(one => one.unused_ranks) == ["{prefix} wife"]
}

test "a comparison of other people leaves elder and younger their meaning" {
  first = each("father's elder brother's son", "elder sister's brother", "elder sister's husband")
  meanings = parse("a = {first} | sister").meanings(["younger a"])
  expect meanings[1].seniorities == [Seniority { elder: 0, younger: 1 }]
}

const ranked_terms = """
  grand = second elder sodarudu | first kodalu's mother
  sodarudu = brother
  anna = elder brother
  chelli = man's younger sister
  kodalu = son's wife
  mama = mother's brother | wife's father
  manavadu = son's son
  pedda = eldest son
  second cousin = father's father's brother's son's son
  """

// Returns the words of the first meaning's steps.
fn steps_of(phrase: Str) -> Text {
  meaning = parse(ranked_terms).meanings(source.split_possessives(phrase))[0]
  meaning.steps.map(step => step.wording()).join("'s ")
}

test "each rank goes before each word for a child or a sibling" {
  words = "eldest second third fourth fifth sixth seventh eighth ninth tenth eleventh twelfth"
  for at, word in words.words().list() { expect kinship.place_named(word)?.number == at + 1 }

  rank = each("eldest", "second", "twelfth", "youngest", "only")
  noun = each("son", "daughter", "child", "brother", "sister", "sibling", "younger sister")
  expect steps_of("{rank} {noun}") == "{rank} {noun}"
  expect steps_of("{each("Oldest", "first")} older brother") == "eldest elder brother"
}

test "a rank before our own word goes to its one step to a child or a sibling" {
  expect steps_of("second kodalu") == "second son's wife"
  expect steps_of("father's third anna's only son") == "father's third elder brother's only son"
  expect steps_of("youngest chelli") == "man's youngest younger sister"
  expect steps_of("grand") == "second elder brother"
  expect texts(parse(ranked_terms), "first mama")
    == ["mother's eldest brother", "first (wife's father)"]
}

test "a rank counts everyone if it was there before elder or younger" {
  [meaning] = parse("last = youngest brother").meanings(["elder last"]) else panic("expected one")
  expect meaning.steps[0].wording() == "youngest brother" and meaning.seniorities.size == 1
}

test "a rank is unused if there's no step for it, or several, or a rank already" {
  (word, unused) = each(
    ("eldest father", "eldest father"),
    ("oldest manavadu", "oldest (son's son)"),
    ("youngest pedda", "youngest eldest son"),
    ("younger anna", "younger elder brother"),
  )

  expect parse(ranked_terms).meanings([word])[0].unused_ranks == [unused]
}

test "first, a number or only is a mistake if no meaning can use it" {
  word = "{each("first", "second", "only")} {each("father", "manavadu", "pedda", "elder son")}"
  expect mistakes_in("{ranked_terms}\nnew = {word}")
    == ["10: \"{word}\" isn't a kinship word that has been defined"]
  expect texts(basic(), each("thirteenth son", "elder second son")) fails Unreadable { .. }
  expect mistakes_in("a = second b\nb = sun").size == 1
}

test "a rank is unused before our own word for a parent's child, but not if that's written out" {
  meaning = each("father's son", "parent's child", "wife's mother's son", "parent's man's son")
  vocabulary = parse("half = {meaning}\nkoduku = son\nany = brother | half")
  expect vocabulary.meanings(["{each("eldest", "youngest")} half"]).all(one => {
    one.unused_ranks.size == 1 and one.steps.all(step => step.rank is none)
  })

  number = each("first", "second", "only")
  expect texts(vocabulary, "{number} half") fails Unreadable { .. }
  expect vocabulary.meanings(["{number} any"])[0].steps[0].rank is not none
  expect texts(vocabulary, "father's eldest {each("son", "koduku")}") == ["father's eldest son"]
}

test "our own word may start like a rank" {
  expect steps_of("second cousin") == "father's father's brother's son's son"
}

test "meanings differ by a used rank, and not by an unused one or a spelling" {
  vocabulary = parse("a = brother | eldest brother | first brother\nb = wife | eldest wife")
  expect texts(vocabulary, "a") == ["brother", "eldest brother"]
  expect texts(vocabulary, "b") == ["wife"]
}

const spouse_terms = """
  chinnamma = father's second bharya
  bharya = wife
  jodi = man's wife | woman's husband
  chinna = second wife
  pinni = father's wife
  either = wife | sister
  savati koduku = second wife's son
  """

// Returns the words of each meaning's steps, and checks that its text says the same.
fn numbered(phrase: Str) -> List<Text> {
  parse(spouse_terms).meanings(source.split_possessives(phrase)).map(meaning => {
    expect meaning.text == meaning.steps.map(step => step.wording()).join("'s ")
    expect meaning.unused_ranks.is_empty() and meaning.seniorities.is_empty()
    meaning.text
  })
}

test "each number goes before a spouse, and before our own word that means nothing else" {
  words = "first second third fourth fifth sixth seventh eighth ninth tenth eleventh twelfth"
  at = each(0..12)
  number = words.words().list()[at]
  expect Int(basic().meanings(["{number} wife"])[0].steps[0].number else :first) == at
  expect numbered("{number} {each("wife", "Bharya")}") == ["{number} wife"]
  expect numbered("{number} husband") == ["{number} husband"]
  expect numbered("{number} spouse") == ["{number} husband", "{number} wife"]
  expect numbered("{number} jodi") == ["man's {number} wife", "woman's {number} husband"]
}

test "a definition may number a marriage, and a rank still goes to its one child" {
  expect numbered("chinnamma") == ["father's second wife"]
  expect numbered("eldest savati koduku") == ["second wife's eldest son"]
  expect texts(parse("a = wife | first wife | second wife | second spouse"), "a")
    == ["wife", "first wife", "second wife", "second husband"]
}

test "no other word numbers a marriage" {
  vocabulary = parse(spouse_terms)
  word = each(
    "only wife",
    "only bharya",
    "thirteenth wife",
    "second elder wife",
    "elder second wife",
    "first chinna",
    "second pinni",
  )

  expect texts(vocabulary, word) fails Unreadable { .. }

  meaning = vocabulary.meanings([each("eldest wife", "elder bharya", "second either")])[0]
  expect meaning.steps[0].number is none and meaning.unused_ranks.size == 1
}
