// Questions about the family, which add nothing to it.
part of family

// Returns true if what's known already makes the reading true, whoever is joined later.
pub fn Family.already_shows(self, subject: Int, reading: Reading) -> Bool {
  var reached = Set.of([@root(reading.anchor)])
  for step in reading.meaning.steps {
    var next = Set<Int>()
    for from in reached { next.extend(@relatives(from, step)) }
    reached = next
  }

  reached.has(@root(subject))
}

// Returns the roots of the people whom this step is known to lead to.
fn Family.relatives(self, from: Int, step: Step) -> List<Int> {
  if not @is_known_to_be(from, step.from) { return [] }
  candidates: List<Int> = match step.move {
    :same => [from]
    :parent => if @parents(from) is some(parents) { [parents.husband, parents.wife] } else { [] }
    :spouse => @node(from).spouses
    :child => @node(from).children
    :sibling => @known_siblings(from)
  }

  candidates.filter(id => @is_known_to_be(id, step.to)).map(id => @root(id))
}

fn Family.is_known_to_be(self, id: Int, sex: Sex?) -> Bool { sex is none or @sex(id) == sex }

// Leaves out any child of the same parents who could yet turn out to be this very person.
fn Family.known_siblings(self, id: Int) -> List<Int> {
  parents = @parents(id) else return []
  @node(parents.wife).children.filter(child => {
    @parents(child) == parents and @are_known_to_differ(id, child)
  })
}

fn Family.are_known_to_differ(self, a: Int, b: Int) -> Bool {
  if @root(a) == @root(b) { return false }
  (@is_listed(a) and @is_listed(b)) or @have_opposite_sexes(a, b) or @were_called_siblings(a, b)
}
