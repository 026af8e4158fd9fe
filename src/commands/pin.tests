// Runs `whichtool pin`, with or without --script.
import file_details
import io
import server/scenarios { CommandResult, run_command }
import ../disk
import ../fixtures { elf_file, make_file, make_link, make_program }
import ./sample_lab {
  expect_only_stdout, expect_refusal, expect_stdout_ignoring_stderr, to_root, two_benches, with_lab,
}

test "pin has a row for each name in its folder, whichever benches are chosen" with scenarios {
  wants = "want ld /gen2/ld\nwant flash /gen1/flash\nwant cc /current/cc\nwant cc /gen2/cc-2"
  with_lab(two_benches + wants, () => {
    make_link("/pins/cc", "/gen2/cc-2")
    make_link("/pins/ld", "/gen2/ld")
    make_link("/pins/dead", "/gone")
    expect run_command("pin lab /pins -b {each("old", "new")}").stdout.starts_with("""
      folder /pins
        relink cc -> /current/cc
        remove dead
        link flash -> /gen1/flash
        keep ld -> /gen2/ld

      """)
  })
}

test "a link has the wanted path as it's written, after the working folder" with scenarios {
  with_lab("bench a /gen1\nwant cc ./tools/../tools/cc", () => {
    make_program("tools/cc")
    row = "  link cc -> {disk.join(io.real_path("."), "./tools/../tools/cc")}\n"
    expect run_command("pin lab /pins").stdout.starts_with("folder /pins\n{row}")
  })
}

test "pin puts its folder first, and a wanted file needn't be on any bench" with scenarios {
  with_lab("bench a gen1\nwant ld /usr/bin/false\nwant cc /usr/bin/true", () => {
    for path in ["/usr/bin/true", "/usr/bin/false"] { make_program(path) }
    make_file("gen1/cc", "not executable\n", mode: 0o644)
    expect_stdout_ignoring_stderr("pin lab pins", 0, """
      folder pins
        link cc -> /usr/bin/true
        link ld -> /usr/bin/false
      bench a
        use PATH=pins:gen1
        wanted ld
          not found
          wins     pins/ld -> /usr/bin/false
        wanted cc
          not found
          wins     pins/cc -> /usr/bin/true
      """)
    expect not io.exists("pins")
  })
}

test "the first entry that will lead to the folder moves to the front" with scenarios {
  lab_text = """
    bench a /gen2:/pins/:/gen1
    bench b /pins:/gen1
    bench c /gen1
    bench d /gen1:/alias:/pins
    want cc /gen1/cc
    """

  with_lab(lab_text, () => {
    make_link("/alias", "pins")
    expect_stdout_ignoring_stderr("pin lab /pins -b a -b b -b d", 0, """
      folder /pins
        link cc -> /gen1/cc
      bench a
        use PATH=/pins/:/gen2:/gen1
        wanted cc
          was      /gen2/cc -> /gen2/cc-2
          wins     /pins/cc -> /gen1/cc
      bench b
        keep PATH=/pins:/gen1
        wanted cc
          wins     /pins/cc -> /gen1/cc
      bench d
        use PATH=/alias:/gen1:/pins
        wanted cc
          wins     /alias/cc -> /gen1/cc
      """)
  })
}

test "a relative entry never stands for an absolute folder" with scenarios {
  (own, proposed) = each(
    ("gen1:{to_root}/pins", "use PATH=/pins:gen1:{to_root}/pins"),
    ("{to_root}/pins:gen1:/pins", "use PATH=/pins:{to_root}/pins:gen1"),
    ("/pins:{to_root}/pins", "keep PATH=/pins:{to_root}/pins"),
    ("{to_root}/pins:gen1:", "use PATH=/pins:{to_root}/pins:gen1:."),
  )

  with_lab("bench a {own}\nwant cc /gen2/ld", () => {
    expect_stdout_ignoring_stderr("pin lab /pins {each("", "--needed")}", 0, """
      folder /pins
        link cc -> /gen2/ld
      bench a
        {proposed}
        wanted cc
          not found
          wins     /pins/cc -> /gen2/ld
      """)
  })
}

test "any entry may stand for a relative folder" with scenarios {
  (folder, own, first, rest) = each(
    ("pins", "gen1:./pins:", "./pins", "gen1:."),
    ("{to_root}/pins", "gen1:/pins", "/pins", "gen1"),
  )

  with_lab(
    "bench a {own}\nwant cc /gen2/ld",
    () => expect_stdout_ignoring_stderr("pin lab {folder}", 0, """
      folder {folder}
        link cc -> /gen2/ld
      bench a
        use PATH={first}:{rest}
        wanted cc
          not found
          wins     {first}/cc -> /gen2/ld
      """),
  )
}

test "pin quotes its folder, and takes two paths to one file as one want" with scenarios {
  with_lab("bench a /gen3\nwant cc /gen1/../gen1/cc\nwant cc /gen1/cc", () => {
    expect_stdout_ignoring_stderr("pin lab 'my pins'", 0, """
      folder 'my pins'
        link cc -> /gen1/../gen1/cc
      bench a
        use PATH='my pins:/gen3'
        wanted cc
          not found
          wins     'my pins/cc' -> /gen1/cc
      """)
  })
}

test "pin shows each command that the new links change, however it meets them" with scenarios {
  with_lab("bench a /tools:/pins\nwant py /gen2/ld", () => {
    make_program("/bin/env")
    make_link("/pins/py", "/gen1/cc")
    make_link("/pins/old", "/gen1/flash")
    make_link("/tools/python", "../pins/py")
    make_file("/tools/by_env", "#!/bin/env py\n")
    make_file("/tools/by_old", "#!/pins/old\n")
    make_file("/tools/direct", "#!/gen1/cc\n")
    expect_only_stdout("pin lab /pins", 1, """
      folder /pins
        remove old
        relink py -> /gen2/ld
      bench a
        use PATH=/pins:/tools
        wanted py
          was      /pins/py -> /gen1/cc
          wins     /pins/py -> /gen2/ld
        also changes by_env
          was      /tools/by_env
            via    /bin/env
            via    /pins/py -> /gen1/cc
          wins     /tools/by_env
            via    /bin/env
            via    /pins/py -> /gen2/ld
        also changes by_old
          was      /tools/by_old
            via    /pins/old -> /gen1/flash
          wins     /tools/by_old
            via    /pins/old
            fails  /pins/old: no such file
        also changes old
          was      /pins/old -> /gen1/flash
          not found
        also changes python
          was      /tools/python -> /pins/py -> /gen1/cc
          wins     /tools/python -> /pins/py -> /gen2/ld
      """)
  })
}

test "a command that only the new folder uncovers is looked for on today's disk too"
    with scenarios {
  with_lab("bench a /blind:/pins/../gen1\nwant cc /gen1/cc", () => {
    make_program("/blind/flash")
    file_details.chmod("/blind", 0o100)
    expect_stdout_ignoring_stderr("pin lab /pins", 0, """
      folder /pins
        link cc -> /gen1/cc
      bench a
        use PATH=/pins:/blind:/pins/../gen1
        wanted cc
          not found
          wins     /pins/cc -> /gen1/cc
      """)
  })
}

test "a want can't be pinned if its link would be one more than Linux follows" with scenarios {
  with_lab("bench a /gen1\nwant cc /chain/39\nwant ld /chain/40", () => {
    make_program("/chain/0")

    // The file would win from here, but the link is still broken.
    make_link("/gen1/ld", "/chain/0")
    for depth in 1..=40 { make_link("/chain/{depth}", "{depth - 1}") }
    expect_only_stdout("pin lab /pins", 1, """
      folder /pins
        this want can't be met
          line 3: want ld /chain/40
            a link in this folder wouldn't reach that file
      """)
  })
}

test "pin warns of today's disk, and of what its links will bring about" with scenarios {
  with_lab("bench a /gone:pins/gen:/tools\nwant sign /new/sign\nwant ld.so /gen2/ld", () => {
    make_program("/bin/env")
    make_link("pins/gen", "/gen1")
    make_link("pins/ld.so", "/gen1/cc")
    make_file("/tools/gdb", elf_file("pins/ld.so"))
    make_file("/tools/murky", "#!/bin/env -i\n")
    make_file("/new/sign", "#!/bin/env -i\n")
    make_file("/shut/ld", "")
    make_link("/tools/ld", "/shut/ld")
    file_details.chmod("/shut", 0o600)

    result = run_command("pin lab pins")
    expect result.exit_code == 0
    expect result.stderr.replace("whichtool: warning: ", "") == """
      /gone doesn't exist
      pins/gen is relative, so what it holds depends on the working folder
      /tools/ld -> /shut/ld is in a folder that can't be entered
      pins is relative, so what it holds depends on the working folder
      once the links are made, pins/gen doesn't exist
      once the links are made, the loader pins/ld.so is another file for all that use it
      what murky loads isn't fully known, so a difference may be missed
      what sign loads isn't fully known, so a difference may be missed

      """
  })
}

test "pin warns of a link that will lead into a folder that can't be entered" with scenarios {
  with_lab("bench a /gen1\nwant cc /gen1/cc", () => {
    make_program("/shut/ld")
    make_link("/gen1/ld", "/pins/../shut/ld")
    file_details.chmod("/shut", 0o600)
    expect run_command("pin lab /pins").stderr
      == "whichtool: warning: once the links are made, "
        + "/gen1/ld -> /shut/ld is in a folder that can't be entered\n"
  })
}

test "pin shows the wants that can't be pinned, in place of all else" with scenarios {
  lab_text = """
    bench a /gen1
    want ld /gen3/ld
    want cc /gen1/cc
    want make /gen1/cc
    want gdb /gen1/gdb
    want cc /gen2/cc
    want .. /gen1/cc
    want ld /gen2/ld
    """

  with_lab(lab_text, () => expect_only_stdout("pin lab pins", 1, """
    folder pins
      this want can't be met
        line 2: want ld /gen3/ld
          /gen3/ld (no execute permission)
      these wants contradict each other
        line 3: want cc /gen1/cc
        line 6: want cc /gen2/cc
      this want can't be met
        line 5: want gdb /gen1/gdb
          /gen1/gdb (no such file)
      this want can't be met
        line 7: want .. /gen1/cc
          no link can have that name
    """))
}

test "pin refuses a folder that isn't fit for its links, and says nothing else" with scenarios {
  unusable = "isn't a folder that can be listed and entered"
  no_parent = "can't be made, since its parent folder doesn't exist"
  (folder, reason) = each(
    ("pins:new", "has a colon, so it can't be on a search list"),
    ("absent/pins", no_parent),
    ("absent/.", no_parent),
    ("absent/../pins", no_parent),
    ("/gen1/cc/pins", no_parent),
    ("/gen1/cc", unusable),
    ("/gen1/cc/", unusable),
    ("/gen3/cc", unusable),
    ("/gen3/cc/", unusable),
    ("/blind", unusable),
    ("/shut", unusable),
    ("/shut/pins", unusable),
    ("pins", "holds handmade, which isn't a symbolic link"),
    ("/nested", "holds inner, which isn't a symbolic link"),
    ("/own/self", "leads through one of its own links"),
  )

  with_lab("bench a gen1\nwant cc /gen1/cc", () => {
    make_file("pins/handmade", "keep me\n")
    make_link("/nested/inner/cc", "/gen1/cc")
    make_link("/own/self", ".")
    file_details.make_folder("/blind", 0o300)
    file_details.make_folder("/shut", 0o600)
    expect_refusal("pin lab {folder} {each("", "--script")}", "", "{folder} {reason}")
  })
}

test "pin refuses a want that leads through a link in its folder, by any path" with scenarios {
  path =
    each("/pins/cc", "/alias/cc", "/links/cc", "/pins/gen/cc", "/pins/dead", "/gen1/../pins/cc")
  with_lab("bench a gen1\nwant cc /gen1/cc\nwant gdb /gone\nwant cc {path}", () => {
    make_link("/pins/cc", "/gen1/cc")
    make_link("/pins/gen", "/gen1")
    make_link("/pins/dead", "/gone")
    make_link("/alias", "pins")
    make_link("/links/cc", "../alias/cc")

    folder = each("/pins", "/alias")
    expect_refusal("pin lab {folder}", "", "line 4: {path} leads through a link in {folder}")
  })
}

test "a want may pass through the folder if it follows no link there" with scenarios {
  with_lab("bench a /gen1\nwant cc /pins/../gen1/cc", () => {
    make_link("/pins/cc", "/gen1/cc")
    expect run_command("pin lab /pins").exit_code == 0
  })
}

test "pin's script goes by the folder's real path, and has the report's exit code" with scenarios {
  with_lab("bench a /gen1\nwant '-c c' /gen1/cc\nwant sign /new/sign", () => {
    (line, exit_code) = each(("/gen1/cc", 0), ("/pins/old", 1))
    make_file("/new/sign", "#!{line}\n")
    make_link("/pins/old", "/gen1/cc")
    make_link("/alias", "pins")

    result = run_command("pin lab /alias --script")
    expect result.exit_code == exit_code and result.stdout.starts_with("#!/bin/bash\n")
    expect result.stdout.ends_with("""

      \{ plan_link '-c c' /gen1/cc; }
      \{ plan_removal old; }
      \{ plan_link sign /new/sign; }
      \{ make_folder /pins; }

      """)
  })
}

test "if the script comes with exit code 1, standard error says what won't start" with scenarios {
  with_lab("bench a /tools\nbench 'b 2' /gen1\nwant flash /new/flash\nwant cc /gen1/cc", () => {
    make_file("/new/flash", "#!/gone\n")
    make_file("/tools/old sign", "#!/pins/old\n")
    make_link("/pins/old", "/gen1/cc")

    // The report shows neither of these as failing once the links are made.
    make_file("/tools/stale", "#!/gone\n")
    make_file("/tools/mended", "#!/pins/cc\n")

    result = run_command("pin lab /pins --script {each("", "--needed")}")
    expect result.exit_code == 1 and result.stdout.starts_with("#!/bin/bash\n")
    expect result.stderr == """
      whichtool: flash won't start on bench a: /gone: no such file
      whichtool: 'old sign' won't start on bench a: /pins/old: no such file
      whichtool: flash won't start on bench 'b 2': /gone: no such file

      """
    expect run_command("pin lab /pins").stderr == ""
  })
}

test "there's no script for wants that can't be pinned" with scenarios {
  with_lab("bench a /gen1\nwant cc /gen1/cc\nwant cc /gen2/cc", () => {
    expect run_command("pin lab pins --script") == CommandResult {
      exit_code: 1,
      stderr: """
        folder pins
          these wants contradict each other
            line 2: want cc /gen1/cc
            line 3: want cc /gen2/cc

        """,
    }
  })
}
