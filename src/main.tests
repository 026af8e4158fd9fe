// These tests are about what several commands share. Each has its own in commands/.
import file_details
import server/scenarios { CommandResult, run_command, start_command }
import ./commands/sample_lab { expect_only_stdout, expect_refusal, two_benches, with_lab }
import ./fixtures { make_file, make_link, make_program }

test "diff and order warn of a winner whose interpreters can't be worked out" with scenarios {
  with_lab("bench a /scripts:/gen2\nbench b /scripts:/current\nwant cc /gen2/cc", () => {
    make_program("/bin/env")
    make_file("/scripts/ld", "#!/bin/env -S -u X cc\n")
    make_file("/gen2/ld", "#!/bin/env -S -u X cc\n")
    warning = "whichtool: warning: what ld loads isn't fully known, so a difference may be missed\n"
    expect run_command("diff lab") == CommandResult { stdout: "no differences\n", stderr: warning }
    expect run_command("order lab").stderr == warning

    // A hidden copy isn't started, so it doesn't matter what it would load.
    make_program("/scripts/ld")
    expect_only_stdout("diff lab", 0, "no differences")
  })
}

test "relative and missing folders get a warning" with scenarios {
  with_lab("bench a /gone::/gen1/cc", () => {
    make_program("cc")
    expect run_command("which lab cc") == CommandResult {
      stdout: "bench a\n  cc\n    wins     ./cc\n",
      stderr: """
        whichtool: warning: /gone doesn't exist
        whichtool: warning: . is relative, so what it holds depends on the working folder
        whichtool: warning: /gen1/cc isn't a folder

        """,
    }
  })
}

test "a link into a folder that can't be entered gets a warning" with scenarios {
  with_lab("bench a /gen1:/links\nbench b /links:/gen1", () => {
    make_program("/vendor/cc")
    make_link("/links/cc", "/vendor/cc")
    file_details.chmod("/vendor", 0o600)

    warning = "whichtool: warning: /links/cc -> /vendor/cc is in a folder that can't be entered\n"
    expect run_command("diff lab") == CommandResult { stdout: "no differences\n", stderr: warning }
    expect run_command("hidden lab").stderr == warning
  })
}

test "a bad lab file or command line exits with 2" with scenarios {
  with_lab(two_benches, () => {
    expect_refusal("which gone", "", "\"gone\": no such file or folder")
    expect_refusal("which -", "# empty", "the lab file has no bench")
    expect_refusal("which -", "\nbench 'a", "line 2: a quote or an escape isn't complete")
    repeated = "bench a gen1\n\nbench a gen2\n"
    expect_refusal("which -", repeated, "line 3: there's already a bench with this name")
    expect_refusal("hidden lab -b north", "", "the lab file has no bench named north")
    expect_refusal("which lab -b x", "", "the lab file has no bench named x")
    expect_refusal("diff lab -b old", "", "diff needs at least two benches")
    expect_refusal("order lab", "", "the lab file wants nothing")
    expect_refusal("pin lab /pins", "", "the lab file wants nothing")
    expect_refusal("pin - ''", "bench a /gen1\nwant cc /gen1/cc", "the folder's path is empty")
    expect run_command("which lab /gen1/cc").exit_code == 2
  })
}

test "a reader that goes away ends the tool with 141" with scenarios {
  with_lab(two_benches, () => {
    process = start_command("which lab")
    process.close_output()
    expect process.wait_for_exit(1m) == 141
  })
}
