// Works out what follows from the ranks among one parent's children.
//
// People are known by their positions among the members. An unnamed member may yet turn out to be
// another member, and there may be any number of children whom the list never mentions.
import ./kinship { Ordinal, Place, Sex }

part household_order, household_rules, household_tallies

// A count leaves out one of these if it takes the other's children by any marriage.
pub data Parents { father: Int? = none, mother: Int? = none }

fn Parents.include(self, other: Parents) -> Bool {
  (@father is none or @father == other.father) and (@mother is none or @mother == other.mother)
}

// A child, or someone whose age helps to compare the children. All the numbers are the family's
// ids.
pub data Member {
  id: Int,
  parents: Parents,  // This is empty for someone who isn't one of the children.
  sex: Sex? = none,
  is_listed: Bool = false,
  only_spouse: Int? = none,  // A listed person, if this member married nobody else.
  siblings: List<Int> = [],  // Those whom a description calls this member's brothers and sisters.
  numbers: List<SpouseNumber> = [],
}

// That someone has this number among the spouses of `of`.
pub data SpouseNumber { of: Int, number: Ordinal }

// Different numbers among one person's spouses are different people.
pub fn have_different_numbers(ours: [SpouseNumber], theirs: [SpouseNumber]) -> Bool {
  ours.any(one => theirs.any(other => one.of == other.of and one.number != other.number))
}

fn Member.is_child(self) -> Bool { @parents != Parents {} }

// Returns true if ranks count the two as different people. They take one more ground for that than
// the rest of the program does: each married once, and to a different listed person.
pub fn Member.counts_apart_from(self, other: Member) -> Bool {
  @has_other_only_spouse_than(other) or @is_known_to_differ_from(other)
}

fn Member.has_other_only_spouse_than(self, other: Member) -> Bool {
  @only_spouse is some(ours) and other.only_spouse is some(theirs) and ours != theirs
}

// This has just the grounds of `Family.are_known_to_differ`, as a test in family.tests checks.
fn Member.is_known_to_differ_from(self, other: Member) -> Bool {
  if @id == other.id { return false }
  (@is_listed and other.is_listed)
    or (@sex is not none and other.sex is not none and @sex != other.sex)
    or have_different_numbers(@numbers, other.numbers)
    or if @siblings.size < other.siblings.size {
      @siblings.has(other.id)
    } else {
      other.siblings.has(@id)
    }
}

// That one member was born before another. If it isn't strict, they may be one person instead.
pub data Link { elder: Int, younger: Int, is_strict: Bool }

// Someone's brothers and sisters are counted without that person, or just on one side of them.
pub type Scope = all | without(Int) | before(Int) | after(Int)

// The people among whom a rank counts.
pub data Count { parents: Parents, sex: Sex?, scope: Scope = :all }

// Returns the person whose brothers or sisters are counted.
fn Count.pivot(self) -> Int? {
  if @scope is :without(pivot) | :before(pivot) | :after(pivot) { pivot } else { none }
}

fn Count.whole(self) -> Count { Count { ..self, scope: :all } }

// Returns true if this counts everyone whom the other does, whatever their ages.
fn Count.includes(self, other: Count) -> Bool {
  @parents.include(other.parents)
    and (@sex is none or @sex == other.sex)
    and (@scope == :all
      or @scope == other.scope
      or (@scope is :without(_) and @pivot() == other.pivot()))
}

fn Count.fits(self, member: Member) -> Bool {
  @parents.include(member.parents) and (@sex is none or @sex == member.sex)
}

// That one member has this place among those who are counted.
pub data MemberRank { holder: Int, place: Place, count: Count }

// Each link's elder is an earlier member than its younger, and the links are sorted by the younger.
pub data Household { members: List<Member>, links: List<Link>, ranks: List<MemberRank> }

// How one person's age compares with another's.
type Age = older | older_or_same | same | younger_or_same | younger | unknown

fn Age.is_no_younger(self) -> Bool { self is :older | :older_or_same | :same }

fn Age.is_no_older(self) -> Bool { self is :younger | :younger_or_same | :same }

fn Household.count_apart(self, a: Int, b: Int) -> Bool {
  @members[a].counts_apart_from(@members[b])
}

// Returns how each member compares with this one.
fn Household.ages_from(self, pivot: Int) -> List<Age> {
  var ages = List.filled(@members.size, Age.unknown)
  ages[pivot] = :same
  for link in @links {
    if not ages[link.elder].is_no_older() or ages[link.younger] == :younger { continue }
    is_strict = link.is_strict or ages[link.elder] == :younger or @count_apart(pivot, link.younger)
    ages[link.younger] = if is_strict { :younger } else { :younger_or_same }
  }

  for link in reverse @links {
    if not ages[link.younger].is_no_younger() or ages[link.elder] == :older { continue }
    is_strict = link.is_strict or ages[link.younger] == :older or @count_apart(pivot, link.elder)
    ages[link.elder] = if is_strict { :older } else { :older_or_same }
  }

  ages
}

// Says of each member whether they're known to be counted.
fn Household.counted(self, count: Count) -> List<Bool> {
  pivot = count.pivot() else return @members.map(member => count.fits(member))
  ages = @ages_from(pivot)
  List.filled_by(@members.size, at => {
    count.fits(@members[at]) and match count.scope {
      :before(_) => ages[at] == :older
      :after(_) => ages[at] == :younger
      :without(_) | :all => ages[at] is :older | :younger or @count_apart(at, pivot)
    }
  })
}

// Returns the widest count in which the holder is known to have the same place. Someone's second
// elder brother is their parents' second son, and a youngest younger brother is the youngest son.
fn Household.widest(self, rank: MemberRank, from_youngest: Bool) -> Count {
  pivot = rank.count.pivot() else return rank.count
  is_whole = match rank.count.scope {
    :before(_) => not from_youngest
    :after(_) => from_youngest
    :without(_) | :all => not @may_fit(rank.count, pivot)
      or @ages_from(pivot)[rank.holder] == if from_youngest { Age.younger } else { Age.older }
  }

  if is_whole { rank.count.whole() } else { rank.count }
}

fn Household.may_fit(self, count: Count, at: Int) -> Bool {
  count.sex is none or @members[at].sex is none or @members[at].sex == count.sex
}
