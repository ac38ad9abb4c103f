// Runs the program on a list that's written by hand, with the kinship words below.
import ../listing
import ../report
import ../resolve
import ../tree { Tree }
import ../vocabulary

pub const terms = """
  uncle = father's brother | mother's brother
  thatha = father's father | mother's father
  mama = mother's brother | father's sister's husband
  babai = father's younger brother | mother's younger sister's husband
  pedananna = father's elder brother | mother's elder sister's husband
  kodalu = son's wife
  pedda = father | father's father
  cousin = parent's sibling's child
  paternal cousin = father's brother's child
  maradalu = father's sister's daughter
  chinna maradalu = father's younger sister's daughter
  menalludu = man's sister's son | woman's brother's son
  anna = elder brother
  annayya = elder brother | father's elder brother's son
  thambi = younger brother | father's younger brother's son
  half-brother = father's son
  thammudu = younger brother | younger half-brother
  bava = elder paternal cousin | elder sister's husband
  sodarudu = anna | younger brother
  manavadu = son's son | daughter's son
  bharya = wife
  chinnamma = father's second wife
  thalli = father's first wife | father's second wife
  """

pub fn tree_of(list: Str) -> Tree {
  resolve.resolve(listing.parse(list, vocabulary.parse(terms))).family.tree()
}

pub fn report_of(list: Str) -> Text {
  parsed = listing.parse(list, vocabulary.parse(terms))
  report.write(parsed, resolve.resolve(parsed)).lines.join("\n")
}

// Returns the report's "but" and "not" lines.
pub fn reasons(list: Str) -> List<Text> {
  report_of(list)
    .lines()
    .filter(line => line.starts_with("    but ") or line.starts_with("    not "))
    .map(line => "{line.trim()}")
}

// Each marriage as "husband+wife>child,child", in sorted order. A connecting relative is a "?".
pub fn marriages_of(list: Str) -> List<Text> { marriages_as_written(list).sorted() }

pub fn marriages_as_written(list: Str) -> List<Text> {
  tree = tree_of(list)
  tree.marriages.map(marriage => {
    children = marriage.children.map(child => name_in(tree, child)).join(",")
    "{name_in(tree, marriage.husband)}+{name_in(tree, marriage.wife)}>{children}"
  })
}

fn name_in(tree: Tree, position: Int?) -> Text {
  person = tree.people[position else return ""]
  if person.entry is none { "?" } else { person.name }
}
