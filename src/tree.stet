// The finished tree, as records that are ready to write.
import ./kinship { Sex }

pub data Person {
  name: Text,  // This is empty if the name isn't known.
  sex: Sex?,
  note: Text,
}

pub data Tree { people: List<Person> }
