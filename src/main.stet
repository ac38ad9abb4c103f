// The command: reads the family's files, writes the tree, and reports what isn't in it.
import cli
import io
import ./gedcom
import ./listing { Listing }
import ./report
import ./resolve
import ./source { Mistakes }
import ./tree
import ./vocabulary { Vocabulary }

// Turns a list of relatives into a GEDCOM family tree.
data Options {
  list: cli.File,    // one person on each line
  terms: cli.File?,  // the family's kinship words, with one definition on each line
  out: cli.File?,    // where to write the tree, in place of standard output
}

Options is cli.Cli {
  list as "LIST", terms as "-t --terms FILE", out as "-o --out FILE"
}

// The only file that's written is the one that `run` saves.
claim never uses files except [files.read, run]

// The ways that a run can fail. Each one holds the messages for the user.
type Failure = bad_input(List<Text>) | write_failed(Text)

// Reads a file, and makes sure that the tree won't be written over it.
fn read_input(file: cli.File, out: cli.File?) -> Text {
  {
    if out is some(target) and io.is_same_file(file.path(), target.path()) {
      fail Failure.bad_input(["--out would overwrite {file.text()}"])
    }

    io.read_text(file.path())
  } catch io.Error(e) {
    fail Failure.bad_input(["{e}"])
  }
}

fn mistakes_in(file: cli.File, mistakes: Mistakes) -> Failure {
  :bad_input(mistakes.all.map(mistake => "{file.text()}:{mistake.line}: {mistake.message}"))
}

fn read_vocabulary(options: Options) -> Vocabulary {
  file = options.terms else return vocabulary.basic()
  text = read_input(file, options.out)
  vocabulary.parse(text) catch e { fail mistakes_in(file, e) }
}

fn read_listing(options: Options) -> Listing {
  words = read_vocabulary(options)
  text = read_input(options.list, options.out)
  listing.parse(text, words) catch e { fail mistakes_in(options.list, e) }
}

fn run(options: Options) -> u8 {
  // The tree that's written has one person for each entry of the list that was read.
  claim before gedcom.write(written) {
    last read_listing returned list and tree.has_each_entry_once(written, list.entries)
  }

  // The tree is never saved over the list or the definitions.
  claim before io.save_or_print(out, _) {
    if out is some(target) {
      io.is_same_file(first: options.list.path(), second: target) returned false
        and (options.terms is not some(terms)
          or io.is_same_file(first: terms.path(), second: target) returned false)
    }
  }

  claim never uses files except [files.read, io.save_or_print]

  // The report is about that list, and what was decided for it.
  claim before report.write(reported, decisions) {
    last read_listing returned list
      and reported == list
      and last resolve.resolve returned decided
      and decisions.outcomes == decided.outcomes
  }

  // The exit code is 0 just if the report says that every description is in the tree.
  claim if succeeds {
    last report.write returned written and result == if written.is_complete { 0 } else { 1 }
  }

  // The system has taken the whole report.
  claim if succeeds {
    last report.write returned written
      and (written.lines.is_empty()
        or any Stderr.write(shown) returned :done {
          shown == (written.lines.join("\n") + "\n").bytes
        })
  }

  list = read_listing(options)
  resolution = resolve.resolve(list)
  records = gedcom.write(resolution.family.tree())
  io.save_or_print(options.out?.path(), add => add(records)) catch e {
    fail Failure.write_failed("the tree couldn't be written: {e}")
  }

  findings = report.write(list, resolution)
  if not findings.lines.is_empty() {
    // It needs no escaping, since `source.lines` lets through nothing that a terminal acts on.
    :done = Stderr.write(findings.lines.join("\n") + "\n")
      else fail Failure.write_failed("the tree was written, but the report couldn't be")
  }

  if findings.is_complete { 0 } else { 1 }
}

fn report_errors(exit_code: u8, messages: [Text]) -> u8 {
  for message in messages { io.print_error("kintree: {message}") }
  exit_code
}

fn main() -> u8 {
  options = cli.read<Options>("kintree") catch e { return cli.report(e) }
  run(options) catch failure {
    match failure {
      :bad_input(messages) => report_errors(2, messages)
      :write_failed(message) => report_errors(3, [message])
    }
  }
}
