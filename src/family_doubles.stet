// Finds placeholders who may be someone else in the tree, though the facts don't require it.
part of family

pub data PossibleDouble { placeholder: Int, others: List<Int> }

// Only an unnamed sibling, child or further spouse can be a double of someone nearby, since a
// second father or mother would have been joined. Each pair is given once.
pub fn Family.possible_doubles(edit self) -> List<PossibleDouble> {
  claim @is_same_as(old self)

  var doubles = List<PossibleDouble>()
  for placeholder in @everyone() {
    if @is_listed(placeholder) { continue }
    var others = List<Int>()
    for other in @peers_to_offer(placeholder) {
      if @could_be_one(placeholder, other) { others.push(other) }
    }

    if not others.is_empty() { doubles.push(PossibleDouble { placeholder, others }) }
  }

  doubles
}

// Returns those who share a parent or a spouse with this person, and come before them.
fn Family.peers_to_offer(self, id: Int) -> List<Int> {
  var peers = @node(id).spouses.flat_map(spouse => @node(spouse).spouses)
  if @parents(id) is some(parents) {
    peers.extend(@node(parents.husband).children)
    peers.extend(@node(parents.wife).children)
  }

  Set.of(peers.map(peer => @root(peer))).keys().filter(peer => @precedence(peer) < @precedence(id))
}

// People come in the order they were met, but a parent whom no description mentions comes last.
fn Family.precedence(self, id: Int) -> (Bool, Int) { (not @node(id).is_mentioned, @node(id).first) }

fn Family.could_be_one(edit self, a: Int, b: Int) -> Bool {
  claim @is_same_as(old self)

  start = @checkpoint()
  @join_all([Join { a, b, of: a, role: :oneself }]) catch _ {
    @roll_back(start)
    return false
  }

  is_possible = @complete(start) is none
  @roll_back(start)
  is_possible
}
