// These tests run the real main on a simulated machine.
import server/scenarios { CommandResult, check_all_or_nothing, read_file, run_command, write_file }

fn with_list(list: Str, scene: fn()) {
  scenarios.run(main, autostart: false, files: [("list", list.bytes)], scene)
}

fn refusal(message: Str) -> CommandResult {
  CommandResult { exit_code: 2, stderr: "kintree: {message}\n" }
}

test "people who share a name get a record each" with scenarios {
  with_list("Ravi (m)\nRavi\n", () => {
    expect run_command("list") == CommandResult {
      stdout: """
        0 HEAD
        1 SOUR KINTREE
        1 SUBM @U1@
        1 GEDC
        2 VERS 5.5.1
        2 FORM LINEAGE-LINKED
        1 CHAR UTF-8
        0 @U1@ SUBM
        1 NAME The family
        0 @I1@ INDI
        1 NAME Ravi
        1 SEX M
        1 NOTE Line 1: Ravi (m)
        0 @I2@ INDI
        1 NAME Ravi
        1 SEX U
        1 NOTE Line 2: Ravi
        0 TRLR

        """,
    }
  })
}

test "input that can't be read is refused, and no tree is written" with scenarios {
  with_list("Ravi\nSita [", () => {
    expect run_command("list -o tree")
      == refusal("list:2: expected a name, then any [tag], then any (marks)")
    expect run_command("missing -o tree") == refusal("\"missing\": no such file or folder")
    write_file("list", [0xff])
    expect run_command("list -o tree").exit_code == 2
    expect read_file("tree") is none
  })
}

test "the list is never overwritten" with scenarios {
  with_list("Ravi", () => {
    expect run_command("list -o ./list") == refusal("--out would overwrite list")
    expect read_file("list") == "Ravi"
  })
}

test "whatever fails, the file holds the old tree or the new one" with scenarios {
  with_list("Ravi", () => {
    write_file("tree", "old")
    check_all_or_nothing("list -o tree")
  })
}
