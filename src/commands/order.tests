// Runs `whichtool order`.
import server/scenarios
import ../fixtures { make_file, make_link, make_program }
import ./sample_lab { expect_only_stdout, expect_stdout_ignoring_stderr, two_benches, with_lab }

test "order proposes a search list, and shows all that it changes" with scenarios {
  with_lab("{two_benches}want cc /gen2/cc-2", () => {
    make_program("/gen1/ld")
    expect_only_stdout("order lab", 0, """
      bench old
        use PATH=/gen2:/gen1:/current
        wanted cc
          was      /gen1/cc
          wins     /gen2/cc -> /gen2/cc-2
        also changes ld
          was      /gen1/ld
          wins     /gen2/ld
      bench new
        keep PATH=/gen3:/current:/gen1
        wanted cc
          wins     /current/cc -> /gen2/cc-2
      """)
  })
}

test "order doesn't count another path to the same file as a change" with scenarios {
  with_lab("bench a /scripts:/gen1:/links\nwant ld /gen2/ld", () => {
    for path in ["/bin/env", "/gen1/ld"] { make_program(path) }
    make_link("/links/ld", "/gen2/ld")
    make_link("/links/cc", "/gen1/cc")
    make_file("/scripts/build", "#!/bin/env cc\n")

    expect_only_stdout("order lab", 0, """
      bench a
        use PATH=/scripts:/links:/gen1
        wanted ld
          was      /gen1/ld
          wins     /links/ld -> /gen2/ld
      """)
  })
}

test "order shows each contradiction, and each want that can't be met at all" with scenarios {
  lab_text = """
    bench a /gen3:/gen1:/gen2:/current
    want flash /gen1/flash
    want cc /gen1/cc
    want ld /gen2/ld
    want cc /gen3/cc
    want gdb /gen1/flash
    """

  with_lab(lab_text, () => {
    make_program("/gen1/ld")
    expect_only_stdout("order lab", 1, """
      bench a
        these wants contradict each other
          line 3: want cc /gen1/cc
            needs /gen1 before /gen2 and /current
          line 4: want ld /gen2/ld
            needs /gen2 or /current before /gen1
        this want can't be met
          line 5: want cc /gen3/cc
            /gen3/cc -> /gen3/cc-3 (broken link)
        this want can't be met
          line 6: want gdb /gen1/flash
            none of this bench's folders has that file as gdb
      """)
  })
}

test "order exits with 1 if a wanted copy wins but can't start" with scenarios {
  with_lab("bench a /gen1:/scripts\nwant cc /scripts/cc", () => {
    make_file("/scripts/cc", "#!/gone\n")
    expect_only_stdout("order lab", 1, """
      bench a
        use PATH=/scripts:/gen1
        wanted cc
          was      /gen1/cc
          wins     /scripts/cc
            via    /gone
            fails  /gone: no such file
      """)
  })
}

test "order only shows the chosen bench's unmet wants" with scenarios {
  with_lab("bench a gen1\nbench b gen1\nwant cc /usr/bin/true\nwant ld gen1/ld\n", () => {
    make_program("/usr/bin/true")
    make_file("gen1/ld", "x\n", mode: 0o644)
    expect_stdout_ignoring_stderr("order lab --bench b", 1, """
      bench b
        this want can't be met
          line 3: want cc /usr/bin/true
            none of this bench's folders has that file as cc
        this want can't be met
          line 4: want ld gen1/ld
            gen1/ld (no execute permission)
      """)
  })
}
