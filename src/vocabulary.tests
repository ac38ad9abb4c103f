fn texts(vocabulary: Vocabulary, phrase: Str) -> List<Text> {
  vocabulary.meanings(source.split_possessives(phrase)).map(meaning => meaning.text)
}

test "a chain of words has a meaning for each choice along it" {
  expect texts(basic(), "Father's brother's son") == ["father's brother's son"]
  expect texts(basic(), "spouse's parent")
    == ["husband's father", "husband's mother", "wife's father", "wife's mother"]
}

test "a child has two meanings only where the parent's sex isn't given" {
  expect texts(basic(), "sister's son") == ["sister's son"]
  expect texts(basic(), "sibling's son") == ["sibling's son", "sibling's son"]
}

expect texts(basic(), "father's uncle") fails Unreadable { .. }
