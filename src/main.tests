// These tests run the real main on a simulated machine.
import server/scenarios { CommandResult, check_all_or_nothing, read_file, run_command, write_file }
import ./testing/model_list
import ./testing/samples
import ./testing/trial { Trial }

fn with_list(list: Str, scene: fn()) {
  scenarios.run(main, autostart: false, files: [("list", list.bytes)], scene)
}

fn refusal(message: Str) -> CommandResult {
  CommandResult { exit_code: 2, stderr: "kintree: {message}\n" }
}

test "people who share a name get a record each" with scenarios {
  with_list("Ravi (m)\nRavi\n", () => {
    expect run_command("list") == CommandResult {
      stdout: """
        0 HEAD
        1 SOUR KINTREE
        1 SUBM @U1@
        1 GEDC
        2 VERS 5.5.1
        2 FORM LINEAGE-LINKED
        1 CHAR UTF-8
        0 @U1@ SUBM
        1 NAME The family
        0 @I1@ INDI
        1 NAME Ravi
        1 SEX M
        1 NOTE Line 1: Ravi (m)
        0 @I2@ INDI
        1 NAME Ravi
        1 SEX U
        1 NOTE Line 2: Ravi
        0 TRLR

        """,
      stderr: "Linked to nobody:\n  line 1: Ravi\n  line 2: Ravi\n",
    }
  })
}

test "connecting relatives are added where they're needed, and not elsewhere" with scenarios {
  with_list("Ravi\nVenkat: Ravi's father's brother\n", () => {
    result = run_command("list")
    expect result.exit_code == 0 and result.stderr == ""
    expect result.stdout.cut_text("1 NAME The family\n").1 == """
      0 @I1@ INDI
      1 NAME Ravi
      1 SEX U
      1 NOTE Line 1: Ravi
      1 FAMC @F1@
      0 @I2@ INDI
      1 NAME Venkat
      1 SEX M
      1 NOTE Line 2: Venkat: Ravi's father's brother
      1 FAMC @F2@
      0 @I3@ INDI
      1 NAME Unknown
      1 SEX M
      1 NOTE Connecting relative: Ravi's father (unnamed, line 2)
      1 FAMS @F1@
      1 FAMC @F2@
      0 @I4@ INDI
      1 NAME Unknown
      1 SEX M
      1 NOTE Connecting relative: Ravi's father's father (unnamed, line 2)
      1 FAMS @F2@
      0 @I5@ INDI
      1 NAME Unknown
      1 SEX F
      1 NOTE Connecting relative: Ravi's father's mother (unnamed, line 2)
      1 FAMS @F2@
      0 @F1@ FAM
      1 HUSB @I3@
      1 MARR Y
      1 CHIL @I1@
      0 @F2@ FAM
      1 HUSB @I4@
      1 WIFE @I5@
      1 MARR Y
      1 CHIL @I3@
      1 CHIL @I2@
      0 TRLR

      """
  })
}

test "contradictions and ambiguities are reported, and the tree is still written" with scenarios {
  list = """
    Ravi
    Sita: Ravi's mother
    Sita: Ravi's mother
    Venkat: Ravi's parent's brother
    Anil: Ravi's son
    Padma: Sita's sister
    """
  with_list(list, () => {
    expect run_command("list -o tree") == CommandResult {
      exit_code: 1,
      stderr: """
        Contradictions, left out of the tree:
          line 3: Sita is Ravi's mother
            but the mother of Ravi (line 1) would be both Sita (line 2) and Sita (line 3)
        Ambiguous, so not linked:
          line 4: Venkat is Ravi's parent's brother
            may be Ravi's father's brother
            may be Ravi's mother's brother
          line 5: Anil is Ravi's son
            may be Ravi's son, once it's known whether the parent is (m) or (f)
          line 6: Padma is Sita's sister
            may be Sita's sister (the Sita of line 2)
            may be Sita's sister (the Sita of line 3)
        Linked to nobody:
          line 3: Sita
          line 4: Venkat
          line 5: Anil
          line 6: Padma

        """,
    }

    expect read_file("tree") is some(tree)
      and tree.count(" INDI") == 6
      and tree.count(" FAM\n") == 1
  })
}

// comparison.tests checks a Trial's records and report against the model.
test "the whole tree and report are written, and the exit code says if anything was left out" (
  seed: u32,
) with scenarios {
  list = samples.varied(seed)
  tried = Trial(list)
  with_list(list, () => {
    write_file("terms", model_list.terms)
    expect run_command("list --terms terms") == CommandResult {
      exit_code: if tried.fates.any(fate => fate is :ambiguous | :contradicted) { 1 } else { 0 },
      stdout: tried.records,
      stderr: tried.report.lines.map(line => "{line}\n").join(""),
    }
  })
}

test "rewording the tags changes nothing but the tags, which are shown whole" (
  seed: u32,
  wording: u32,
) with scenarios {
  list = samples.varied(seed)
  with_list(list, () => {
    write_file("terms", model_list.terms)
    write_file("reworded", samples.with_tags_reworded(list, wording))
    plain = run_command("list --terms terms")
    reworded = run_command("reworded --terms terms")
    expect reworded.stderr == samples.with_tags_reworded(plain.stderr, wording)
    expect reworded.exit_code == plain.exit_code

    // A long note goes on in further lines.
    expect reworded.stdout.replace("\n2 CONC ", "")
      == samples.with_tags_reworded(plain.stdout, wording)
  })
}

test "input that can't be read is refused, and no tree is written" with scenarios {
  with_list("Ravi\nSita [", () => {
    expect run_command("list -o tree") == refusal("list:2: the square brackets don't pair up")
    expect run_command("missing -o tree") == refusal("\"missing\": no such file or folder")
    write_file("list", [0xff])
    expect run_command("list -o tree").exit_code == 2
    expect read_file("tree") is none
  })
}

test "square brackets have to pair up, except in a comment" with scenarios {
  list = "# an odd [ in a comment is fine\nLakshmi [Guntur] (f)\nSita: Lakshmi [Guntur's sister\n"
  with_list(list, () => {
    expect run_command("list") == refusal("list:3: the square brackets don't pair up")
  })
}

test "the family's own words are used, and a mistake in them names their file" with scenarios {
  with_list("Ravi\nSita: Ravi's amma", () => {
    write_file("terms", "amma = mother")
    result = run_command("list --terms terms")
    expect result.exit_code == 0 and result.stdout.contains("1 WIFE @I2@\n1 MARR Y\n1 CHIL @I1@\n")
    write_file("terms", "\namma = mum")
    expect run_command("list -t terms")
      == refusal("terms:2: \"mum\" isn't a kinship word that has been defined")
  })
}

test "the list and the definitions are never overwritten" with scenarios {
  with_list("Ravi", () => {
    write_file("terms", "amma = mother")
    expect run_command("list -o ./list") == refusal("--out would overwrite list")
    expect run_command("list -t terms -o terms") == refusal("--out would overwrite terms")
    expect read_file("list") == "Ravi" and read_file("terms") == "amma = mother"
  })
}

test "whatever fails, the file holds the old tree or the new one" with scenarios {
  with_list("Ravi", () => {
    write_file("tree", "old")
    check_all_or_nothing("list -o tree")
  })
}

// Runs the command with these files. The tree comes back without its header and trailer, and with
// each record on one line.
fn expect_run(list: Str, terms: Str, expected: CommandResult) {
  with_list(list, () => {
    write_file("terms", terms)
    result = run_command("list --terms terms")
    records = result.stdout.split_text("\n0 ").filter(one => one[..2] is "@I" | "@F")
    stdout = records.map(record => record.replace("\n1 ", " | ")).join("\n")
    expect CommandResult { ..result, stdout } == expected
  })
}

test "a woman's menalludu is her brother's son" with scenarios {
  list = "Sita (f)\nAnil: Sita's menalludu"
  expect_run(list, "menalludu = man's sister's son | woman's brother's son", CommandResult {
    stdout: """
      @I1@ INDI | NAME Sita | SEX F | NOTE Line 1: Sita (f) | FAMC @F2@
      @I2@ INDI | NAME Anil | SEX M | NOTE Line 2: Anil: Sita's menalludu | FAMC @F1@
      @I3@ INDI | NAME Unknown | SEX M | NOTE Connecting relative: Sita's brother (unnamed, line 2) | FAMS @F1@ | FAMC @F2@
      @I4@ INDI | NAME Unknown | SEX M | NOTE Connecting relative: Sita's father (unnamed, line 2) | FAMS @F2@
      @I5@ INDI | NAME Unknown | SEX F | NOTE Connecting relative: Sita's mother (unnamed, line 2) | FAMS @F2@
      @F1@ FAM | HUSB @I3@ | MARR Y | CHIL @I2@
      @F2@ FAM | HUSB @I4@ | WIFE @I5@ | MARR Y | CHIL @I1@ | CHIL @I3@
      """,
    stderr: """
      Settled by the other entries:
        line 2: Anil is Sita's menalludu: Sita's woman's brother's son

      """,
  })
}

test "names and words may be in Telugu, with either apostrophe, and a name may have a slash"
    with scenarios {
  list = "Srinivas\nలక్ష్మి: Srinivas' wife\nRavi s/o Srinivas: లక్ష్మి\u{2019}s కొడుకు"
  expect_run(list, "koduku, కొడుకు = son", CommandResult {
    stdout: """
      @I1@ INDI | NAME Srinivas | SEX M | NOTE Line 1: Srinivas | FAMS @F1@
      @I2@ INDI | NAME లక్ష్మి | SEX F | NOTE Line 2: లక్ష్మి: Srinivas' wife | FAMS @F1@
      @I3@ INDI | NAME Ravi s\u{2215}o Srinivas | SEX M | NOTE Line 3: Ravi s/o Srinivas: లక్ష్మి\u{2019}s కొడుకు | FAMC @F1@
      @F1@ FAM | HUSB @I1@ | WIFE @I2@ | MARR Y | CHIL @I3@
      """,
  })
}

test "a namesake's son is reported as settled" with scenarios {
  list = "Ravi (m)\nRavi: Ravi's son"
  expect_run(list, "", CommandResult {
    stdout: """
      @I1@ INDI | NAME Ravi | SEX M | NOTE Line 1: Ravi (m) | FAMS @F1@
      @I2@ INDI | NAME Ravi | SEX M | NOTE Line 2: Ravi: Ravi's son | FAMC @F1@
      @F1@ FAM | HUSB @I1@ | MARR Y | CHIL @I2@
      """,
    stderr: """
      Settled by the other entries:
        line 2: Ravi is Ravi's son: Ravi's son (the Ravi of line 1)

      """,
  })
}

test "elder picks the one meaning of a word that it fits" with scenarios {
  list = "Ravi (m)\nSuresh: Ravi's father\nAnil: Ravi's elder sodarudu"
  expect_run(list, "sodarudu = elder brother | younger brother", CommandResult {
    stdout: """
      @I1@ INDI | NAME Ravi | SEX M | NOTE Line 1: Ravi (m) | FAMC @F1@
      @I2@ INDI | NAME Suresh | SEX M | NOTE Line 2: Suresh: Ravi's father | FAMS @F1@
      @I3@ INDI | NAME Anil | SEX M | NOTE Line 3: Anil: Ravi's elder sodarudu | FAMC @F1@
      @F1@ FAM | HUSB @I2@ | MARR Y | CHIL @I3@ | CHIL @I1@
      """,
    stderr: """
      Seniority that the tree has no field for:
        line 3: Anil (line 3) is older than Ravi (line 1): kept only as the order of the children
      Settled by the other entries:
        line 3: Anil is Ravi's elder sodarudu: Ravi's elder elder brother

      """,
  })
}

test "an only wife is already the first wife, and her number gets its line" with scenarios {
  list = "Rao (m)\nSita: Rao's wife; Rao's first wife"
  expect_run(list, "", CommandResult {
    stdout: """
      @I1@ INDI | NAME Rao | SEX M | NOTE Line 1: Rao (m) | FAMS @F1@
      @I2@ INDI | NAME Sita | SEX F | NOTE Line 2: Sita: Rao's wife; Rao's first wife | FAMS @F1@
      @F1@ FAM | HUSB @I1@ | WIFE @I2@ | MARR Y
      """,
    stderr: """
      Seniority that the tree has no field for:
        line 2: Sita (line 2) is the first wife of Rao (line 1)

      """,
  })
}

test "a second wife needs the mark, and is left out without it" with scenarios {
  list = "Rao (m)\nGita (f): Rao's second wife\nAnil: Rao's son"
  expect_run(list, "", CommandResult {
    exit_code: 1,
    stdout: """
      @I1@ INDI | NAME Rao | SEX M | NOTE Line 1: Rao (m) | FAMS @F1@
      @I2@ INDI | NAME Gita | SEX F | NOTE Line 2: Gita (f): Rao's second wife
      @I3@ INDI | NAME Anil | SEX M | NOTE Line 3: Anil: Rao's son | FAMC @F1@
      @F1@ FAM | HUSB @I1@ | MARR Y | CHIL @I3@
      """,
    stderr: """
      Contradictions, left out of the tree:
        line 2: Gita is Rao's second wife
          but Gita (line 2) would be the second wife of Rao (line 1), who isn't marked as remarried
      Linked to nobody:
        line 2: Gita

      """,
  })
}

test "only before our own word for a half-brother is refused" with scenarios {
  list = "Ravi (m)\nAnil: Ravi's only half-brother"
  message = "list:2: \"only half-brother\" isn't a kinship word that has been defined"
  with_list(list, () => {
    write_file("terms", "half-brother = father's son")
    expect run_command("list --terms terms") == refusal(message)
  })
}

const example_list: [u8] = embed "../example/family.txt"
const example_terms: [u8] = embed "../example/terms.txt"
const readme: [u8] = embed "../README.md"

fn is_shown_in_readme(text: Str) -> Bool {
  readme.contains(text.lines().map(line => "    {line}\n").join(""))
}

test "the example in README.md" with scenarios {
  with_list("", () => {
    write_file("list", example_list)
    write_file("terms", example_terms)
    result = run_command("list --terms terms --out tree")
    expect is_shown_in_readme(example_list.utf8_lossy()) and is_shown_in_readme(result.stderr)
    expect result == CommandResult {
      exit_code: 1,
      stderr: """
        Contradictions, left out of the tree:
          line 11: Padma is Suresh's amma's amma
            not Suresh's mother's mother: Suresh's mother (unnamed, line 5) would be their own ancestor
        Ambiguous, so not linked:
          line 10: Prasad is Ravi's mama
            may be Ravi's mother's brother
            may be Ravi's father's sister's husband
            may be Ravi's wife's father
            not Ravi's husband's father: Ravi (line 2) would be both a man and a woman
        Seniority that the tree has no field for:
          line 5: Venkat (line 5) is older than Suresh (line 3): kept only as the order of the children
          line 7: Anil (line 7) is the eldest son of Venkat (line 5)
        Linked to nobody:
          line 10: Prasad
        Settled by the other entries:
          line 9: Sastry is Ravi's thatha: Ravi's mother's father

        """,
    }

    expect read_file("tree") is some(tree) and tree.count(" INDI") == 10
  })
}
