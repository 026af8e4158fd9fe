// Runs `whichtool hidden`.
import server/scenarios
import ./sample_lab { expect_only_stdout, with_lab }

test "hidden shows only the commands that have two different files" with scenarios {
  with_lab("bench a /gen2:/current:/gen1\nbench b /gen3:/gen2:/current", () => {
    expect_only_stdout("hidden lab", 1, """
      bench a
        cc
          wins     /gen2/cc -> /gen2/cc-2
          same     /current/cc -> /gen2/cc-2 (the file at /gen2/cc)
          hidden   /gen1/cc
      bench b
        no hidden copies
      """)
    expect_only_stdout("hidden lab -b b", 0, "bench b\n  no hidden copies")
  })
}
