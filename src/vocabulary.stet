// The kinship words that a list may use, and what each may mean.
import unicode
import ./kinship { Meaning }
import ./source { Unreadable }

pub type Vocabulary {}

pub fn basic() -> Vocabulary { Vocabulary {} }

// Returns all that a chain of words, such as the two in "father's brother", may mean.
pub fn Vocabulary.meanings(self, words: [Text]) -> List<Meaning> {
  require words.size > 0

  var meanings = @word_meanings(words[0])
  for word in words[1..] { meanings = kinship.chain(meanings, @word_meanings(word)) }
  meanings
}

fn Vocabulary.word_meanings(self, word: Str) -> List<Meaning> {
  kinship.basic_meanings(unicode.name_key(word))
    else fail Unreadable { message: "\"{word}\" isn't a kinship word that has been defined" }
}
