// Reads the program's GEDCOM back, with none of the program's code.
import ./model { World }

// Reads a GEDCOM file's people, in order, and its marriages. A missing partner becomes someone new.
pub fn world_of(text: Str) -> World {
  var world = World { listed: [], labels: [] }
  for record in records(text, "INDI") {
    expect record.starts_with("@I{world.labels.size + 1}@ ")
    id = world.someone()
    if not record.contains("1 SEX U") { world.sexes.push((id, record.contains("1 SEX M"))) }
  }

  for record in records(text, "FAM") {
    expect pointers(record, "HUSB").all(id => world.has_sex(id, true))
    expect pointers(record, "WIFE").all(id => world.has_sex(id, false))
    husband = pointers(record, "HUSB").first() else world.someone()
    wife = pointers(record, "WIFE").first() else world.someone()
    world.wed(husband, wife)
    children = pointers(record, "CHIL")
    for child in children { world.births.push((child, husband, wife)) }
    for at in 1..children.size { world.ages.push((children[at - 1], children[at])) }
  }

  world
}

// Returns a person's spouses in the order that their record lists them, each with the position of
// the marriage's record.
pub fn listed_spouses(text: Str, id: Int) -> List<(Int, Int)> {
  marriages = records(text, "FAM")
  own = records(text, "INDI")[id]
  values(own, "FAMS").flat_map(pointer => {
    at = marriages.find_where(record => record.starts_with(pointer)) else panic("there's a record")
    partners = pointers(marriages[at], "HUSB") + pointers(marriages[at], "WIFE")
    partners.filter(partner => partner != id).map(partner => (partner, at))
  })
}

// Returns the marriages that each person's record points to, with "FAMC" for their parents'.
pub fn marriage_pointers(text: Str) -> List<Text> {
  records(text, "INDI").map(record => {
    lines = record.lines().filter(line => line.starts_with("1 FAM"))
    lines.map(line => if line.starts_with("1 FAMC") { "FAMC" } else { line[7..] }).join(" ")
  })
}

fn records(text: Str, kind: Str) -> List<Str> {
  text.split_text("\n0 ").filter(record => record.contains("@ {kind}\n"))
}

// Returns the value on each first-level line that has this tag.
pub fn values(text: Str, tag: Str) -> List<Str> {
  text.lines().filter_map(line => line.strip_prefix("1 {tag} "))
}

fn pointers(record: Str, tag: Str) -> List<Int> {
  record.lines().filter_map(line => {
    number = try (try line.strip_prefix("1 {tag} @I")).strip_suffix("@")
    (try number.to_int()) - 1
  })
}
