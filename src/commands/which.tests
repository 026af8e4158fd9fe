// Runs `whichtool which`.
import server/scenarios { run_command }
import ../fixtures { make_file, make_link, make_program }
import ./sample_lab { expect_only_stdout, expect_stdout_ignoring_stderr, two_benches, with_lab }

test "which shows every copy of a command, in each bench's order" with scenarios {
  with_lab(two_benches, () => expect_only_stdout("which lab cc", 0, """
    bench old
      cc
        wins     /gen1/cc
        hidden   /gen2/cc -> /gen2/cc-2
        same     /current/cc -> /gen2/cc-2 (the file at /gen2/cc)
    bench new
      cc
        skipped  /gen3/cc -> /gen3/cc-3 (broken link)
        wins     /current/cc -> /gen2/cc-2
        hidden   /gen1/cc
    """))
}

test "which shows all of a bench's commands if none is named" with scenarios {
  with_lab("bench a /gen3:/gen1\nbench b /gen2", () => expect_only_stdout("which lab -b a", 0, """
    bench a
      cc
        skipped  /gen3/cc -> /gen3/cc-3 (broken link)
        wins     /gen1/cc
      flash
        wins     /gen1/flash
      ld
        skipped  /gen3/ld (no execute permission)
        not found
    """))
}

test "which exits with 1 if a named command has no winner" with scenarios {
  with_lab(two_benches, () => expect_only_stdout("which lab --bench old gdb", 1, """
    bench old
      gdb
        not found
    """))
}

test "which follows the winner's interpreters, and says if it can't start" with scenarios {
  with_lab("bench a /scripts:/gen2\nbench b /scripts", () => {
    make_program("/bin/env")
    make_file("/scripts/build", "#!/bin/env cc\n")
    make_file("/scripts/dos", "#!/gen1/cc\r\n")
    make_file("/scripts/bare", "echo hi\n")

    expect_only_stdout("which lab build", 1, """
      bench a
        build
          wins     /scripts/build
            via    /bin/env
            via    /gen2/cc -> /gen2/cc-2
      bench b
        build
          wins     /scripts/build
            via    /bin/env
            fails  env finds no usable cc on this search list
      """)
    expect_only_stdout("which lab -b a dos", 1, """
      bench a
        dos
          wins     /scripts/dos
            via    $'/gen1/cc\\x0d'
            fails  $'/gen1/cc\\x0d': no such file
      """)
    expect_only_stdout("which lab -b a bare", 0, """
      bench a
        bare
          wins     /scripts/bare
            note   /scripts/bare is neither ELF nor a #! script, so a shell reads the command itself
      """)
  })
}

test "a launch that fails is a finding, and one that's unknown is only a note" with scenarios {
  (line, exit_code, remark) = each(
    ("/scripts/x", 1, "fails  scripts are nested more deeply than Linux allows"),
    ("/bin/env x", 1, "fails  env starts the same script over and over"),
    ("/bin/env -S A=1", 1, "fails  env starts the same script over and over"),
    ("/gen1", 1, "fails  /gen1: not a regular file"),
    ("/loop", 1, "fails  /loop: a loop of links, or too long a name"),
    ("/wrap/env cc", 0, "note   what env starts is unknown, since it's a script itself"),
    (
      "/bin/env -i",
      0,
      "note   what env starts is unknown, since it's given options, quotes or variables",
    ),
  )

  with_lab("bench a /scripts", () => {
    make_program("/bin/env")
    make_link("/loop", "loop")
    make_file("/wrap/env", "#!/gen1/cc\n")
    make_file("/scripts/x", "#!{line}\n")
    result = run_command("which lab")
    expect result.exit_code == exit_code and result.stdout.ends_with("\n      {remark}\n")
  })
}

test "a program for another system can't start" with scenarios {
  with_lab("bench a /win", () => {
    make_file("/win/flash", "MZ\0\0")
    expect_only_stdout("which lab", 1, """
      bench a
        flash
          wins     /win/flash
            fails  /win/flash is binary, but not a program that Linux knows how to start
      """)
  })
}

test "a file that ends before its #! line names anything wins, but can't start" with scenarios {
  with_lab("bench a /bare:/gen1", () => {
    line = each("#!", "#! \t")
    make_file("/bare/cc", line)
    expect_only_stdout("which lab cc", 1, """
      bench a
        cc
          wins     /bare/cc
            fails  /bare/cc has a #! line that names no interpreter
          hidden   /gen1/cc
      """)

    make_file("/bare/cc", "{line}\n")
    result = run_command("which lab cc")
    expect result.exit_code == 0 and result.stdout.contains("so a shell reads the command itself")

    make_file("/bare/cc", line, mode: 0o644)
    expect_only_stdout("which lab cc", 0, """
      bench a
        cc
          skipped  /bare/cc (no execute permission)
          wins     /gen1/cc
      """)
  })
}

test "which leaves out the commands that only other benches have" with scenarios {
  with_lab("bench a /gen2\nbench b /gen1", () => expect_only_stdout("which lab", 0, """
    bench a
      cc
        wins     /gen2/cc -> /gen2/cc-2
      cc-2
        wins     /gen2/cc-2
      ld
        wins     /gen2/ld
    bench b
      cc
        wins     /gen1/cc
      flash
        wins     /gen1/flash
    """))
}

test "which shows what it skipped under relative folders, with odd names quoted" with scenarios {
  with_lab("bench a gen2:gen1\nbench b gen1\n", () => {
    for path in ["gen1/cc", "gen2/cc/notes", "gen2/my ld"] { make_file(path, "x\n", mode: 0o644) }
    expect_stdout_ignoring_stderr("which lab", 0, """
      bench a
        cc
          skipped  gen2/cc (not a regular file)
          skipped  gen1/cc (no execute permission)
          not found
        'my ld'
          skipped  'gen2/my ld' (no execute permission)
          not found
      bench b
        cc
          skipped  gen1/cc (no execute permission)
          not found
      """)
  })
}
