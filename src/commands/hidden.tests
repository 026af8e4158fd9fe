// Runs `whichtool hidden`.
import server/scenarios { run_command }
import ../fixtures { make_file }
import ./sample_lab { expect_only_stdout, with_lab }

test "hidden shows only the commands that have two different files" with scenarios {
  with_lab("bench a /gen2:/current:/gen1\nbench b /gen3:/gen2:/current", () => {
    expect_only_stdout("hidden lab", 1, """
      bench a
        cc
          wins     /gen2/cc -> /gen2/cc-2
          same     /current/cc -> /gen2/cc-2 (the file at /gen2/cc)
          hidden   /gen1/cc
      bench b
        no hidden copies
      """)
    expect_only_stdout("hidden lab -b b", 0, "bench b\n  no hidden copies")
  })
}

test "hidden reads a lab from standard input, and counts no copy that can't win" with scenarios {
  with_lab("", () => {
    for path in ["gen1/cc", "gen2/cc"] { make_file(path, path, mode: 0o644) }
    result = run_command("hidden -", "# upstairs\nbench 'bench 1' gen1:gone:gen2  # not upgraded\n")
    expect (result.exit_code, result.stdout) == (0, "bench 'bench 1'\n  no hidden copies\n")
    expect result.stderr.contains("gone doesn't exist")
  })
}
