// Runs `whichtool diff`.
import server/scenarios { run_command }
import ../fixtures { make_file, make_link, make_program }
import ./sample_lab { expect_only_stdout, expect_stdout_ignoring_stderr, with_lab }

test "diff groups the benches that run the same file, by whatever path" with scenarios {
  with_lab("bench a /gen2\nbench b /gen1:/gen2\nbench c /gen3:/current", () => {
    expect_only_stdout("diff lab", 1, """
      cc
        on a, c
          wins     /gen2/cc -> /gen2/cc-2
        on b
          wins     /gen1/cc
      flash
        on a, c
          not found
        on b
          wins     /gen1/flash
      """)
    expect_only_stdout("diff lab -b a -b c", 0, "no differences")
  })
}

test "diff shows one script that gets different interpreters" with scenarios {
  with_lab("bench a /scripts:/py2:/py3\nbench b /scripts:/py3:/py2", () => {
    for path in ["/bin/env", "/py2/python", "/py3/python"] { make_program(path) }
    make_file("/scripts/sign", "#!/bin/env python\n")
    make_file("/scripts/pinned", "#!/py2/python\n")

    expect_only_stdout("diff lab", 1, """
      python
        on a
          wins     /py2/python
        on b
          wins     /py3/python
      sign
        on a
          wins     /scripts/sign
            via    /bin/env
            via    /py2/python
        on b
          wins     /scripts/sign
            via    /bin/env
            via    /py3/python
      """)
  })
}

test "diff ignores the path by which env finds an interpreter" with scenarios {
  with_lab("bench a /scripts:/gen2\nbench b /scripts:/gen3:/current:/gen2", () => {
    make_program("/bin/env")
    make_file("/scripts/build", "#!/bin/env cc\n")
    expect_only_stdout("diff lab", 0, "no differences")
  })
}

test "a folder that's a loop of links stops env, but not the shell" with scenarios {
  with_lab("bench a /scripts:/gen1\nbench b /scripts:/loop:/gen1\nbench c /loop", () => {
    make_program("/bin/env")
    make_link("/loop", "loop")
    make_file("/scripts/build", "#!/bin/env cc\n")

    expect run_command("diff lab -b a -b b").stdout == """
      build
        on a
          wins     /scripts/build
            via    /bin/env
            via    /gen1/cc
        on b
          wins     /scripts/build
            via    /bin/env
            via    /loop/cc
            fails  /loop/cc: a loop of links, or too long a name

      """

    // It holds no copy of anything.
    expect run_command("which lab -b b cc").stdout == "bench b\n  cc\n    wins     /gen1/cc\n"
    expect run_command("which lab").stdout.ends_with("\nbench c\n")
  })
}

test "diff ignores files that can't be executed" with scenarios {
  with_lab("bench a gen1:gen2\nbench b gen2\n", () => {
    for path in ["gen1/cc", "gen2/ld"] { make_file(path, path, mode: 0o644) }
    expect_stdout_ignoring_stderr("diff lab", 0, "no differences")
  })
}
