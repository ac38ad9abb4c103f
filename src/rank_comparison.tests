// Compares the program with the model on random lists that are full of ranks. The program may do a
// longer count than the model, so this checks that it finds at least as much. true_families.tests
// checks that it finds nothing false.
import ./testing/label_checks
import ./testing/model { World }
import ./testing/report_checks { section_lines }
import ./testing/samples
import ./testing/tree_checks { meetings }
import ./testing/trial { Trial, logged_trial }

fn compare(text: Str) -> Trial {
  tried = logged_trial(text)
  count = tried.made.people.size
  required = tried.along_with([])
  expect required.is_possible() and tried.written.is_possible()
  made_one = meetings(tried.written, count)
  for at, must_meet in meetings(required, count) { expect made_one[at] or not must_meet }

  tree_checks.check_kept_are_true(tried)
  for choice in tried.choices_that_are(:ambiguous) {
    expect choice.ways.count(way => tried.along_with([way]).is_possible()) > 1
  }

  check_order(tried, required)
  label_checks.check_offers_are_possible(tried)
  expect section_lines(tried, "Seniority").count(line => line.contains(") is the "))
    == tried.kept().sum(statement => statement.places.size)
  tried
}

// No listed child is written before a brother or sister whom the model knows to be older.
fn check_order(tried: Trial, required: World) {
  for a in tried.made.ids() {
    for b in tried.made.ids() {
      if tried.written.have_same_parents(a, b) and required.is_older(a, b) {
        expect tried.written.is_older(a, b)
      }
    }
  }
}

test "all that the model makes of ranks is in the tree" (seed: u32) {
  _ = compare(samples.with_ranks(seed))
}

test "all that the model makes of ranks and numbered marriages together is in the tree" (
  seed: u32,
) {
  _ = compare(samples.with_numbers_and_ranks(seed))
}

test "the samples reach every kind of reason that names a rank" {
  set_time_limit(120s)
  reports =
    List.filled_by(300, seed => compare(samples.with_ranks(u32(seed))).report.lines.join("\n"))
  kinds = ["but the only ", "but the eldest ", "too many elders", ", though ", ", since "]
  expect kinds.filter(kind => not reports.any(text => text.contains(kind))) == []
}
