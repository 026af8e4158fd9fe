// These tests are about what all the commands share. Each has its own in commands/.
import file_details
import server/scenarios { CommandResult, run_command, start_command }
import ./commands/sample_lab {
  expect_only_stdout, expect_refusal, expect_stdout_ignoring_stderr, to_root, two_benches, with_lab,
}
import ./fixtures { elf_file, make_file, make_link, make_program }

test "diff and order warn of a winner whose interpreters can't be worked out" with scenarios {
  with_lab("bench a /scripts:/gen2\nbench b /scripts:/current\nwant cc /gen2/cc", () => {
    make_program("/bin/env")
    make_file("/scripts/ld", "#!/bin/env -S -u X cc\n")
    make_file("/gen2/ld", "#!/bin/env -S -u X cc\n")
    warning = "whichtool: warning: what ld loads isn't fully known, so a difference may be missed\n"
    expect run_command("diff lab") == CommandResult { stdout: "no differences\n", stderr: warning }
    expect run_command("order lab").stderr == warning

    // A hidden copy isn't started, so it doesn't matter what it would load.
    make_program("/scripts/ld")
    expect_only_stdout("diff lab", 0, "no differences")
  })
}

test "relative and missing folders get a warning" with scenarios {
  with_lab("bench a /gone::/gen1/cc", () => {
    make_program("cc")
    expect run_command("which lab cc") == CommandResult {
      stdout: "bench a\n  cc\n    wins     ./cc\n",
      stderr: """
        whichtool: warning: /gone doesn't exist
        whichtool: warning: . is relative, so what it holds depends on the working folder
        whichtool: warning: /gen1/cc isn't a folder

        """,
    }
  })
}

test "a link into a folder that can't be entered gets a warning" with scenarios {
  with_lab("bench a /gen1:/links\nbench b /links:/gen1", () => {
    make_program("/vendor/cc")
    make_link("/links/cc", "/vendor/cc")
    file_details.chmod("/vendor", 0o600)

    warning = "whichtool: warning: /links/cc -> /vendor/cc is in a folder that can't be entered\n"
    expect run_command("diff lab") == CommandResult { stdout: "no differences\n", stderr: warning }
    expect run_command("hidden lab").stderr == warning
  })
}

test "pin has a row for each name in its folder, whichever benches are chosen" with scenarios {
  wants = "want ld /gen2/ld\nwant flash /gen1/flash\nwant cc /current/cc\nwant cc /gen2/cc-2"
  with_lab(two_benches + wants, () => {
    make_link("/pins/cc", "/gen2/cc-2")
    make_link("/pins/ld", "/gen2/ld")
    make_link("/pins/dead", "/gone")
    expect run_command("pin lab /pins -b {each("old", "new")}").stdout.starts_with("""
      folder /pins
        relink cc -> /current/cc
        remove dead
        link flash -> /gen1/flash
        keep ld -> /gen2/ld

      """)
  })
}

test "a link has the wanted path as it's written, after the working folder" with scenarios {
  with_lab("bench a /gen1\nwant cc ./tools/../tools/cc", () => {
    make_program("tools/cc")
    row = "  link cc -> {disk.join(io.real_path("."), "./tools/../tools/cc")}\n"
    expect run_command("pin lab /pins").stdout.starts_with("folder /pins\n{row}")
  })
}

test "pin puts its folder first, and a wanted file needn't be on any bench" with scenarios {
  with_lab("bench a gen1\nwant ld /usr/bin/false\nwant cc /usr/bin/true", () => {
    for path in ["/usr/bin/true", "/usr/bin/false"] { make_program(path) }
    make_file("gen1/cc", "not executable\n", mode: 0o644)
    expect_stdout_ignoring_stderr("pin lab pins", 0, """
      folder pins
        link cc -> /usr/bin/true
        link ld -> /usr/bin/false
      bench a
        use PATH=pins:gen1
        wanted ld
          not found
          wins     pins/ld -> /usr/bin/false
        wanted cc
          not found
          wins     pins/cc -> /usr/bin/true
      """)
    expect not io.exists("pins")
  })
}

test "the first entry that will lead to the folder moves to the front" with scenarios {
  lab_text = """
    bench a /gen2:/pins/:/gen1
    bench b /pins:/gen1
    bench c /gen1
    bench d /gen1:/alias:/pins
    want cc /gen1/cc
    """

  with_lab(lab_text, () => {
    make_link("/alias", "pins")
    expect_stdout_ignoring_stderr("pin lab /pins -b a -b b -b d", 0, """
      folder /pins
        link cc -> /gen1/cc
      bench a
        use PATH=/pins/:/gen2:/gen1
        wanted cc
          was      /gen2/cc -> /gen2/cc-2
          wins     /pins/cc -> /gen1/cc
      bench b
        keep PATH=/pins:/gen1
        wanted cc
          wins     /pins/cc -> /gen1/cc
      bench d
        use PATH=/alias:/gen1:/pins
        wanted cc
          wins     /alias/cc -> /gen1/cc
      """)
  })
}

test "a relative entry never stands for an absolute folder" with scenarios {
  (own, proposed) = each(
    ("gen1:{to_root}/pins", "use PATH=/pins:gen1:{to_root}/pins"),
    ("{to_root}/pins:gen1:/pins", "use PATH=/pins:{to_root}/pins:gen1"),
    ("/pins:{to_root}/pins", "keep PATH=/pins:{to_root}/pins"),
    ("{to_root}/pins:gen1:", "use PATH=/pins:{to_root}/pins:gen1:."),
  )

  with_lab("bench a {own}\nwant cc /gen2/ld", () => {
    expect_stdout_ignoring_stderr("pin lab /pins {each("", "--needed")}", 0, """
      folder /pins
        link cc -> /gen2/ld
      bench a
        {proposed}
        wanted cc
          not found
          wins     /pins/cc -> /gen2/ld
      """)
  })
}

test "any entry may stand for a relative folder" with scenarios {
  (folder, own, first, rest) = each(
    ("pins", "gen1:./pins:", "./pins", "gen1:."),
    ("{to_root}/pins", "gen1:/pins", "/pins", "gen1"),
  )

  with_lab(
    "bench a {own}\nwant cc /gen2/ld",
    () => expect_stdout_ignoring_stderr("pin lab {folder}", 0, """
      folder {folder}
        link cc -> /gen2/ld
      bench a
        use PATH={first}:{rest}
        wanted cc
          not found
          wins     {first}/cc -> /gen2/ld
      """),
  )
}

test "pin quotes its folder, and takes two paths to one file as one want" with scenarios {
  with_lab("bench a /gen3\nwant cc /gen1/../gen1/cc\nwant cc /gen1/cc", () => {
    expect_stdout_ignoring_stderr("pin lab 'my pins'", 0, """
      folder 'my pins'
        link cc -> /gen1/../gen1/cc
      bench a
        use PATH='my pins:/gen3'
        wanted cc
          not found
          wins     'my pins/cc' -> /gen1/cc
      """)
  })
}

test "pin shows each command that the new links change, however it meets them" with scenarios {
  with_lab("bench a /tools:/pins\nwant py /gen2/ld", () => {
    make_program("/bin/env")
    make_link("/pins/py", "/gen1/cc")
    make_link("/pins/old", "/gen1/flash")
    make_link("/tools/python", "../pins/py")
    make_file("/tools/by_env", "#!/bin/env py\n")
    make_file("/tools/by_old", "#!/pins/old\n")
    make_file("/tools/direct", "#!/gen1/cc\n")
    expect_only_stdout("pin lab /pins", 1, """
      folder /pins
        remove old
        relink py -> /gen2/ld
      bench a
        use PATH=/pins:/tools
        wanted py
          was      /pins/py -> /gen1/cc
          wins     /pins/py -> /gen2/ld
        also changes by_env
          was      /tools/by_env
            via    /bin/env
            via    /pins/py -> /gen1/cc
          wins     /tools/by_env
            via    /bin/env
            via    /pins/py -> /gen2/ld
        also changes by_old
          was      /tools/by_old
            via    /pins/old -> /gen1/flash
          wins     /tools/by_old
            via    /pins/old
            fails  /pins/old: no such file
        also changes old
          was      /pins/old -> /gen1/flash
          not found
        also changes python
          was      /tools/python -> /pins/py -> /gen1/cc
          wins     /tools/python -> /pins/py -> /gen2/ld
      """)
  })
}

test "a command that only the new folder uncovers is looked for on today's disk too"
    with scenarios {
  with_lab("bench a /blind:/pins/../gen1\nwant cc /gen1/cc", () => {
    make_program("/blind/flash")
    file_details.chmod("/blind", 0o100)
    expect_stdout_ignoring_stderr("pin lab /pins", 0, """
      folder /pins
        link cc -> /gen1/cc
      bench a
        use PATH=/pins:/blind:/pins/../gen1
        wanted cc
          not found
          wins     /pins/cc -> /gen1/cc
      """)
  })
}

test "a want can't be pinned if its link would be one more than Linux follows" with scenarios {
  with_lab("bench a /gen1\nwant cc /chain/39\nwant ld /chain/40", () => {
    make_program("/chain/0")

    // The file would win from here, but the link is still broken.
    make_link("/gen1/ld", "/chain/0")
    for depth in 1..=40 { make_link("/chain/{depth}", "{depth - 1}") }
    expect_only_stdout("pin lab /pins", 1, """
      folder /pins
        this want can't be met
          line 3: want ld /chain/40
            a link in this folder wouldn't reach that file
      """)
  })
}

test "pin warns of today's disk, and of what its links will bring about" with scenarios {
  with_lab("bench a /gone:pins/gen:/tools\nwant sign /new/sign\nwant ld.so /gen2/ld", () => {
    make_program("/bin/env")
    make_link("pins/gen", "/gen1")
    make_link("pins/ld.so", "/gen1/cc")
    make_file("/tools/gdb", elf_file("pins/ld.so"))
    make_file("/tools/murky", "#!/bin/env -i\n")
    make_file("/new/sign", "#!/bin/env -i\n")
    make_file("/shut/ld", "")
    make_link("/tools/ld", "/shut/ld")
    file_details.chmod("/shut", 0o600)

    result = run_command("pin lab pins")
    expect result.exit_code == 0
    expect result.stderr.replace("whichtool: warning: ", "") == """
      /gone doesn't exist
      pins/gen is relative, so what it holds depends on the working folder
      /tools/ld -> /shut/ld is in a folder that can't be entered
      pins is relative, so what it holds depends on the working folder
      once the links are made, pins/gen doesn't exist
      once the links are made, the loader pins/ld.so is another file for all that use it
      what murky loads isn't fully known, so a difference may be missed
      what sign loads isn't fully known, so a difference may be missed

      """
  })
}

test "pin warns of a link that will lead into a folder that can't be entered" with scenarios {
  with_lab("bench a /gen1\nwant cc /gen1/cc", () => {
    make_program("/shut/ld")
    make_link("/gen1/ld", "/pins/../shut/ld")
    file_details.chmod("/shut", 0o600)
    expect run_command("pin lab /pins").stderr
      == "whichtool: warning: once the links are made, "
        + "/gen1/ld -> /shut/ld is in a folder that can't be entered\n"
  })
}

test "pin shows the wants that can't be pinned, in place of all else" with scenarios {
  lab_text = """
    bench a /gen1
    want ld /gen3/ld
    want cc /gen1/cc
    want make /gen1/cc
    want gdb /gen1/gdb
    want cc /gen2/cc
    want .. /gen1/cc
    want ld /gen2/ld
    """

  with_lab(lab_text, () => expect_only_stdout("pin lab pins", 1, """
    folder pins
      this want can't be met
        line 2: want ld /gen3/ld
          /gen3/ld (no execute permission)
      these wants contradict each other
        line 3: want cc /gen1/cc
        line 6: want cc /gen2/cc
      this want can't be met
        line 5: want gdb /gen1/gdb
          /gen1/gdb (no such file)
      this want can't be met
        line 7: want .. /gen1/cc
          no link can have that name
    """))
}

test "pin's script goes by the folder's real path, and has the report's exit code" with scenarios {
  with_lab("bench a /gen1\nwant '-c c' /gen1/cc\nwant sign /new/sign", () => {
    (line, exit_code) = each(("/gen1/cc", 0), ("/pins/old", 1))
    make_file("/new/sign", "#!{line}\n")
    make_link("/pins/old", "/gen1/cc")
    make_link("/alias", "pins")

    result = run_command("pin lab /alias --script")
    expect result.exit_code == exit_code and result.stdout.starts_with("#!/bin/bash\n")
    expect result.stdout.ends_with("""

      \{ plan_link '-c c' /gen1/cc; }
      \{ plan_removal old; }
      \{ plan_link sign /new/sign; }
      \{ make_folder /pins; }

      """)
  })
}

test "if the script comes with exit code 1, standard error says what won't start" with scenarios {
  with_lab("bench a /tools\nbench 'b 2' /gen1\nwant flash /new/flash\nwant cc /gen1/cc", () => {
    make_file("/new/flash", "#!/gone\n")
    make_file("/tools/old sign", "#!/pins/old\n")
    make_link("/pins/old", "/gen1/cc")

    // The report shows neither of these as failing once the links are made.
    make_file("/tools/stale", "#!/gone\n")
    make_file("/tools/mended", "#!/pins/cc\n")

    result = run_command("pin lab /pins --script {each("", "--needed")}")
    expect result.exit_code == 1 and result.stdout.starts_with("#!/bin/bash\n")
    expect result.stderr == """
      whichtool: flash won't start on bench a: /gone: no such file
      whichtool: 'old sign' won't start on bench a: /pins/old: no such file
      whichtool: flash won't start on bench 'b 2': /gone: no such file

      """
    expect run_command("pin lab /pins").stderr == ""
  })
}

test "there's no script for wants that can't be pinned" with scenarios {
  with_lab("bench a /gen1\nwant cc /gen1/cc\nwant cc /gen2/cc", () => {
    expect run_command("pin lab pins --script") == CommandResult {
      exit_code: 1,
      stderr: """
        folder pins
          these wants contradict each other
            line 2: want cc /gen1/cc
            line 3: want cc /gen2/cc

        """,
    }
  })
}

test "pin refuses a folder that isn't fit for its links, and says nothing else" with scenarios {
  unusable = "isn't a folder that can be listed and entered"
  no_parent = "can't be made, since its parent folder doesn't exist"
  (folder, reason) = each(
    ("pins:new", "has a colon, so it can't be on a search list"),
    ("absent/pins", no_parent),
    ("absent/.", no_parent),
    ("absent/../pins", no_parent),
    ("/gen1/cc/pins", no_parent),
    ("/gen1/cc", unusable),
    ("/gen1/cc/", unusable),
    ("/gen3/cc", unusable),
    ("/gen3/cc/", unusable),
    ("/blind", unusable),
    ("/shut", unusable),
    ("/shut/pins", unusable),
    ("pins", "holds handmade, which isn't a symbolic link"),
    ("/nested", "holds inner, which isn't a symbolic link"),
    ("/own/self", "leads through one of its own links"),
  )

  with_lab("bench a gen1\nwant cc /gen1/cc", () => {
    make_file("pins/handmade", "keep me\n")
    make_link("/nested/inner/cc", "/gen1/cc")
    make_link("/own/self", ".")
    file_details.make_folder("/blind", 0o300)
    file_details.make_folder("/shut", 0o600)
    expect_refusal("pin lab {folder} {each("", "--script")}", "", "{folder} {reason}")
  })
}

test "pin refuses a want that leads through a link in its folder, by any path" with scenarios {
  path =
    each("/pins/cc", "/alias/cc", "/links/cc", "/pins/gen/cc", "/pins/dead", "/gen1/../pins/cc")
  with_lab("bench a gen1\nwant cc /gen1/cc\nwant gdb /gone\nwant cc {path}", () => {
    make_link("/pins/cc", "/gen1/cc")
    make_link("/pins/gen", "/gen1")
    make_link("/pins/dead", "/gone")
    make_link("/alias", "pins")
    make_link("/links/cc", "../alias/cc")

    folder = each("/pins", "/alias")
    expect_refusal("pin lab {folder}", "", "line 4: {path} leads through a link in {folder}")
  })
}

test "a want may pass through the folder if it follows no link there" with scenarios {
  with_lab("bench a /gen1\nwant cc /pins/../gen1/cc", () => {
    make_link("/pins/cc", "/gen1/cc")
    expect run_command("pin lab /pins").exit_code == 0
  })
}

test "--needed skips a command whose copy wins on every bench, by any path" with scenarios {
  wants = "want ld /gen2/ld\nwant flash /gen1/flash\nwant cc /gen2/cc"
  with_lab(two_benches + wants, () => {
    make_link("/pins/ld", "/gen2/ld")
    expect_only_stdout("pin lab /pins --needed", 0, """
      folder /pins
        link cc -> /gen2/cc
        skip flash
        remove ld
      bench old
        use PATH=/pins:/gen1:/gen2:/current
        wanted ld
          wins     /gen2/ld
        wanted flash
          wins     /gen1/flash
        wanted cc
          was      /gen1/cc
          wins     /pins/cc -> /gen2/cc -> /gen2/cc-2
      bench new
        use PATH=/pins:/gen3:/current:/gen1
        wanted ld
          wins     /current/ld
        wanted flash
          wins     /gen1/flash
        wanted cc
          wins     /pins/cc -> /gen2/cc -> /gen2/cc-2
      """)
    expect run_command("pin lab /pins --needed --script").stdout.ends_with("""

      \{ plan_link cc /gen2/cc; }
      \{ plan_removal ld; }
      \{ make_folder /pins; }

      """)
  })
}

test "--needed puts the folder first even if it's to hold nothing" with scenarios {
  with_lab("bench a /gen1\nwant flash /gen1/flash", () => {
    expect_only_stdout("pin lab /pins --needed", 0, """
      folder /pins
        skip flash
      bench a
        use PATH=/pins:/gen1
        wanted flash
          wins     /gen1/flash
      """)
    script = run_command("pin lab /pins --needed --script").stdout
    expect script.ends_with("\n\n\{ make_folder /pins; }\n")
  })
}

test "--needed links a command that no bench has, with its first want's path" with scenarios {
  with_lab("bench a gen1\nwant ld /usr/bin/false\nwant cc /usr/bin/true", () => {
    for path in ["/usr/bin/true", "/usr/bin/false"] { make_program(path) }
    make_file("gen1/cc", "not executable\n", mode: 0o644)
    make_file("gen2/cc/notes", "a folder\n", mode: 0o644)
    result = run_command("pin lab pins --needed")
    expect result.exit_code == 0 and result == run_command("pin lab pins")

    wants = "want cc /usr/bin/../bin/true\nwant cc /usr/bin/true"
    make_file("lab", "bench a gen1:gen2\nbench b gen2\n{wants}")
    expect_stdout_ignoring_stderr("pin --needed lab 'my pins'", 0, """
      folder 'my pins'
        link cc -> /usr/bin/../bin/true
      bench a
        use PATH='my pins:gen1:gen2'
        wanted cc
          not found
          wins     'my pins/cc' -> /usr/bin/true
      bench b
        use PATH='my pins:gen2'
        wanted cc
          not found
          wins     'my pins/cc' -> /usr/bin/true
      """)
  })
}

// Expects the rows for the names in /pins, in a plan that has no findings.
fn expect_needed(rows: [Str]) {
  result = run_command("pin lab /pins --needed")
  expect result.exit_code == 0
  expect result.stdout.cut_text("\nbench ").0 == "folder /pins\n  {rows.join("\n  ")}"
}

test "--needed links a command that just one bench lacks" with scenarios {
  with_lab("bench a /gen1\nbench b /gen2\nbench c /gen1\nwant flash /gen1/flash", () => {
    expect_needed(["link flash -> /gen1/flash"])
  })
}

test "--needed doesn't count on a link that's in the folder today" with scenarios {
  search_list = each("/pins:/gen1", "/alias:/pins:/gen1", "/tools:/gen1", "/pins/gen:/gen1")
  with_lab("bench a {search_list}\nwant cc /gen2/cc\nwant flash /gen1/flash", () => {
    make_link("/pins/cc", "/gen2/cc")
    make_link("/pins/flash", each("/gen1/flash", "/gen1/cc"))
    make_link("/pins/gen", "/gen2")
    make_link("/alias", "pins")
    make_link("/tools/cc", "../pins/cc")
    expect_needed(["keep cc -> /gen2/cc", "remove flash", "remove gen"])
  })
}

test "--needed sees a rival that the new folder uncovers, or that isn't listed" with scenarios {
  with_lab("bench a {each("/pins/../gen1", "/blind")}:/gen2\nwant cc /gen2/cc", () => {
    make_program("/blind/cc")
    file_details.chmod("/blind", 0o100)
    expect_needed(["link cc -> /gen2/cc"])
  })
}

test "--needed links a command that another planned link would hide" with scenarios {
  with_lab("bench a /tools:/gen1\nwant cc /gen1/cc\nwant ld /gen2/ld", () => {
    make_link("/tools/cc", "/pins/ld")
    expect_needed(["link cc -> /gen1/cc", "link ld -> /gen2/ld"])
  })
}

test "--needed counts a copy that leads through another link only if that's planned"
    with scenarios {
  wants = each("want cc /gen1/cc\nwant gcc /gen1/cc", "want gcc /gen1/cc\nwant cc /gen1/cc")
  with_lab("bench a /tools\n{wants}", () => {
    make_link("/tools/cc", "/pins/gcc")
    expect_needed(["skip cc", "link gcc -> /gen1/cc"])

    make_link("/tools/gcc", "/gen1/cc")
    expect_needed(["link cc -> /gen1/cc", "skip gcc"])
  })
}

test "--needed only counts on a relative entry for a command that's wanted by a relative path"
    with scenarios {
  (search_list, wants, row) = each(
    ("here:/gen1:/gen2", "want cc /gen2/cc", "link cc -> /gen2/cc"),
    ("here", "want cc /gen2/cc", "link cc -> /gen2/cc"),
    ("{to_root}/gen1:/gen2", "want cc /gen2/cc", "link cc -> /gen2/cc"),
    ("here:/gen2:/gen1", "want cc /gen2/cc", "skip cc"),
    ("here:/gen1", "want cc here/cc", "skip cc"),
    ("here:/gen1", "want cc /gen2/cc\nwant cc here/cc", "link cc -> /gen2/cc"),
    ("here:/gen1", "want cc here/cc\nwant cc /gen2/cc", "link cc -> WORK/here/cc"),
  )

  with_lab("bench a /gen2\nbench b {search_list}\n{wants}", () => {
    make_link("here", "/gen2")
    expect_needed([row.replace("WORK/here/cc", disk.absolute("here/cc"))])
  })
}

test "--needed doesn't count on a relative entry whose copy leads through another link"
    with scenarios {
  with_lab("bench a tools\nwant cc /gen1/cc\nwant gcc /gen1/cc", () => {
    make_link("tools/cc", "/pins/gcc")
    expect_needed(["link cc -> /gen1/cc", "link gcc -> /gen1/cc"])
  })
}

test "--needed keeps the link that a wanted script's #! line names" with scenarios {
  with_lab("bench a /pins:/tools\nwant flash /tools/flash\nwant python /tools/python", () => {
    make_program("/tools/python")
    make_file("/tools/flash", "#!/pins/python\n")
    for name in ["flash", "python"] { make_link("/pins/{name}", "/tools/{name}") }
    expect_needed(["remove flash", "keep python -> /tools/python"])
  })
}

// py is wanted, and wins without a link. /tools/sign wins too, and has this #! line.
fn with_signing_script(line: Str, scene: fn()) {
  with_lab("bench a /gen1\nbench b /tools:/late:/last:/gen1\nwant py /gen1/py", () => {
    for path in ["/bin/env", "/bin/nice", "/gen1/py", "/last/tcl"] { make_program(path) }
    make_link("/alias", "pins")
    make_link("/opt/python", "../alias/py")
    make_file("/opt/inner", "#!/pins/py\n")
    make_file("/tools/sign", "#!{line}\n")

    // The shell's tcl can't start, so only env gets as far as the next.
    make_file("/tools/tcl", "#!/gone\n")
    make_file("/late/tcl", "#!/pins/py\n")
    scene()
  })
}

test "--needed plans a link that's on the way to starting any winner, by any #! path"
    with scenarios {
  line = each(
    "/pins/py",
    "/alias/./py -u",
    "/opt/python",
    "/opt/inner",
    "/bin/env /pins/py",
    "/bin/env -S/pins/py -u",
    "/bin/env /opt/inner",
    "/bin/env tcl",
    "/bin/env -S -i '/pins/py'",
    "/bin/nice /opt/python",
  )

  with_signing_script(line, () => {
    expect_needed(["link py -> /gen1/py"])
    make_link("/pins/py", "/gen1/py")
    expect_needed(["keep py -> /gen1/py"])
  })
}

test "--needed plans none for env's search, or for a script that isn't started" with scenarios {
  line = each("/gen1/py", "/bin/env py", "/bin/env python", "/bin/nice py", "/pins/../gen1/py")
  with_signing_script(line, () => {
    make_link("/late/python", "/pins/py")
    make_file("/late/sign", "#!/pins/py\n")
    make_file("/late/plain", "#!/pins/py\n", mode: 0o644)
    expect run_command("pin lab /pins --needed").stdout.starts_with("folder /pins\n  skip py\n")
  })
}

test "--needed goes by the scripts that win once the links are made" with scenarios {
  with_lab("bench a /tools\nwant py /tools/py\nwant sign /new/sign", () => {
    make_program("/tools/py")
    make_file("/new/sign", "#!/pins/py\n")
    expect_needed(["link py -> /tools/py", "link sign -> /new/sign"])

    make_file("/tools/sign", "#!/pins/py\n")
    make_program("/new/sign")
    expect_needed(["skip py", "link sign -> /new/sign"])
  })
}

test "a link that's planned for a #! line counts for the other links" with scenarios {
  wants = "want cc /gen1/cc\nwant py /gen1/py\nwant tcl /gen1/tcl"
  with_lab("bench a /tools:/gen1\n{wants}", () => {
    for path in ["/gen1/py", "/gen1/tcl"] { make_program(path) }
    make_file("/tools/sign", "#!/pins/py\n")

    // It brings about a rival to cc, and hides the script that needed tcl.
    make_link("/tools/cc", "/pins/py")
    make_link("/tools/flash", "/pins/py")
    make_file("/gen1/flash", "#!/pins/tcl\n")
    expect_needed(["link cc -> /gen1/cc", "link py -> /gen1/py", "skip tcl"])
  })
}

test "a link stays if it hides the very script that would need it" with scenarios {
  with_lab("bench a /tools:/gen1\nwant py /gen1/py", () => {
    make_program("/gen1/py")
    make_link("/tools/flash", "/pins/py")
    make_file("/gen1/flash", "#!/pins/py\n")
    expect_needed(["link py -> /gen1/py"])
  })
}

test "--needed shows what breaks once a link that's only a loader is gone" with scenarios {
  with_lab("bench a /pins:/tools\nwant py /tools/py", () => {
    make_program("/tools/py")
    make_link("/pins/py", "/tools/py")
    make_file("/tools/sign", elf_file("/pins/py"))
    expect_only_stdout("pin lab /pins --needed", 1, """
      folder /pins
        remove py
      bench a
        keep PATH=/pins:/tools
        wanted py
          wins     /tools/py
        also changes sign
          was      /tools/sign
          wins     /tools/sign
            via    /pins/py
            fails  /pins/py: no such file
      """)
  })
}

test "--needed reports the wants that can't be pinned, as pin does without it" with scenarios {
  wants = each("want cc /gen1/cc\nwant ld /gen3/ld\nwant cc /gen2/cc", "want flash /gen3/flash")
  with_lab("bench a /gen1\n{wants}", () => {
    command = "pin lab pins {each("", "--script")}"
    result = run_command("{command} --needed")
    expect result.exit_code == 1 and result == run_command(command)
  })
}

test "--needed only minds that a link wouldn't work if it plans that link" with scenarios {
  with_lab("bench a /gen1\nwant ld /chain/40", () => {
    make_program("/chain/0")
    for depth in 1..=40 { make_link("/chain/{depth}", "{depth - 1}") }
    result = run_command("pin lab /pins --needed")
    expect result.exit_code == 1 and result == run_command("pin lab /pins")

    make_link("/gen1/ld", "/chain/0")
    expect_needed(["skip ld"])
  })
}

test "--needed is only for pin, and for the whole lab" with scenarios {
  with_lab("bench a gen1\nbench b gen1\nwant cc /gen1/cc", () => {
    reason = "--needed can't be used with -b, since the folder serves the whole lab"
    expect_refusal("pin lab pins --needed -b a", "", reason)
    expect_refusal("-b a --bench b pin lab pins --script --needed", "", reason)

    for command in ["which", "hidden", "diff", "order"] {
      result = run_command("{command} lab --needed")
      expect result.exit_code == 2 and result.stdout == "" and result.stderr.contains("--needed")
    }
  })
}

test "a bad lab file or command line exits with 2" with scenarios {
  with_lab(two_benches, () => {
    expect_refusal("which gone", "", "\"gone\": no such file or folder")
    expect_refusal("which -", "# empty", "the lab file has no bench")
    expect_refusal("which -", "\nbench 'a", "line 2: a quote or an escape isn't complete")
    expect_refusal("which lab -b x", "", "the lab file has no bench named x")
    expect_refusal("diff lab -b old", "", "diff needs at least two benches")
    expect_refusal("order lab", "", "the lab file wants nothing")
    expect_refusal("pin lab /pins", "", "the lab file wants nothing")
    expect_refusal("pin - ''", "bench a /gen1\nwant cc /gen1/cc", "the folder's path is empty")
    expect run_command("which lab /gen1/cc").exit_code == 2
  })
}

test "a reader that goes away ends the tool with 141" with scenarios {
  with_lab(two_benches, () => {
    process = start_command("which lab")
    process.close_output()
    expect process.wait_for_exit(1m) == 141
  })
}
