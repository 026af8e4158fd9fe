// Runs `whichtool pin --needed`.
import file_details
import server/scenarios { run_command }
import ../disk
import ../fixtures { elf_file, make_file, make_link, make_program }
import ./sample_lab {
  expect_only_stdout, expect_refusal, expect_stdout_ignoring_stderr, to_root, two_benches, with_lab,
}

// Expects the rows for the names in /pins, in a plan that has no findings.
fn expect_needed(rows: [Str]) {
  result = run_command("pin lab /pins --needed")
  expect result.exit_code == 0
  expect result.stdout.cut_text("\nbench ").0 == "folder /pins\n  {rows.join("\n  ")}"
}

// py is wanted, and wins without a link. /tools/sign wins too, and has this #! line.
fn with_signing_script(line: Str, scene: fn()) {
  with_lab("bench a /gen1\nbench b /tools:/late:/last:/gen1\nwant py /gen1/py", () => {
    for path in ["/bin/env", "/bin/nice", "/gen1/py", "/last/tcl"] { make_program(path) }
    make_link("/alias", "pins")
    make_link("/opt/python", "../alias/py")
    make_file("/opt/inner", "#!/pins/py\n")
    make_file("/tools/sign", "#!{line}\n")

    // The shell's tcl can't start, so only env gets as far as the next.
    make_file("/tools/tcl", "#!/gone\n")
    make_file("/late/tcl", "#!/pins/py\n")
    scene()
  })
}

test "--needed skips a command whose copy wins on every bench, by any path" with scenarios {
  wants = "want ld /gen2/ld\nwant flash /gen1/flash\nwant cc /gen2/cc"
  with_lab(two_benches + wants, () => {
    make_link("/pins/ld", "/gen2/ld")
    expect_only_stdout("pin lab /pins --needed", 0, """
      folder /pins
        link cc -> /gen2/cc
        skip flash
        remove ld
      bench old
        use PATH=/pins:/gen1:/gen2:/current
        wanted ld
          wins     /gen2/ld
        wanted flash
          wins     /gen1/flash
        wanted cc
          was      /gen1/cc
          wins     /pins/cc -> /gen2/cc -> /gen2/cc-2
      bench new
        use PATH=/pins:/gen3:/current:/gen1
        wanted ld
          wins     /current/ld
        wanted flash
          wins     /gen1/flash
        wanted cc
          wins     /pins/cc -> /gen2/cc -> /gen2/cc-2
      """)
    expect run_command("pin lab /pins --needed --script").stdout.ends_with("""

      \{ plan_link cc /gen2/cc; }
      \{ plan_removal ld; }
      \{ make_folder /pins; }

      """)
  })
}

test "--needed puts the folder first even if it's to hold nothing" with scenarios {
  with_lab("bench a /gen1\nwant flash /gen1/flash", () => {
    expect_only_stdout("pin lab /pins --needed", 0, """
      folder /pins
        skip flash
      bench a
        use PATH=/pins:/gen1
        wanted flash
          wins     /gen1/flash
      """)
    script = run_command("pin lab /pins --needed --script").stdout
    expect script.ends_with("\n\n\{ make_folder /pins; }\n")
  })
}

test "--needed links a command that no bench has, with its first want's path" with scenarios {
  with_lab("bench a gen1\nwant ld /usr/bin/false\nwant cc /usr/bin/true", () => {
    for path in ["/usr/bin/true", "/usr/bin/false"] { make_program(path) }
    make_file("gen1/cc", "not executable\n", mode: 0o644)
    make_file("gen2/cc/notes", "a folder\n", mode: 0o644)
    result = run_command("pin lab pins --needed")
    expect result.exit_code == 0 and result == run_command("pin lab pins")

    wants = "want cc /usr/bin/../bin/true\nwant cc /usr/bin/true"
    make_file("lab", "bench a gen1:gen2\nbench b gen2\n{wants}")
    expect_stdout_ignoring_stderr("pin --needed lab 'my pins'", 0, """
      folder 'my pins'
        link cc -> /usr/bin/../bin/true
      bench a
        use PATH='my pins:gen1:gen2'
        wanted cc
          not found
          wins     'my pins/cc' -> /usr/bin/true
      bench b
        use PATH='my pins:gen2'
        wanted cc
          not found
          wins     'my pins/cc' -> /usr/bin/true
      """)
  })
}

test "--needed links a command that just one bench lacks" with scenarios {
  with_lab("bench a /gen1\nbench b /gen2\nbench c /gen1\nwant flash /gen1/flash", () => {
    expect_needed(["link flash -> /gen1/flash"])
  })
}

test "--needed doesn't count on a link that's in the folder today" with scenarios {
  search_list = each("/pins:/gen1", "/alias:/pins:/gen1", "/tools:/gen1", "/pins/gen:/gen1")
  with_lab("bench a {search_list}\nwant cc /gen2/cc\nwant flash /gen1/flash", () => {
    make_link("/pins/cc", "/gen2/cc")
    make_link("/pins/flash", each("/gen1/flash", "/gen1/cc"))
    make_link("/pins/gen", "/gen2")
    make_link("/alias", "pins")
    make_link("/tools/cc", "../pins/cc")
    expect_needed(["keep cc -> /gen2/cc", "remove flash", "remove gen"])
  })
}

test "--needed sees a rival that the new folder uncovers, or that isn't listed" with scenarios {
  with_lab("bench a {each("/pins/../gen1", "/blind")}:/gen2\nwant cc /gen2/cc", () => {
    make_program("/blind/cc")
    file_details.chmod("/blind", 0o100)
    expect_needed(["link cc -> /gen2/cc"])
  })
}

test "--needed links a command that another planned link would hide" with scenarios {
  with_lab("bench a /tools:/gen1\nwant cc /gen1/cc\nwant ld /gen2/ld", () => {
    make_link("/tools/cc", "/pins/ld")
    expect_needed(["link cc -> /gen1/cc", "link ld -> /gen2/ld"])
  })
}

test "--needed counts a copy that leads through another link only if that's planned"
    with scenarios {
  wants = each("want cc /gen1/cc\nwant gcc /gen1/cc", "want gcc /gen1/cc\nwant cc /gen1/cc")
  with_lab("bench a /tools\n{wants}", () => {
    make_link("/tools/cc", "/pins/gcc")
    expect_needed(["skip cc", "link gcc -> /gen1/cc"])

    make_link("/tools/gcc", "/gen1/cc")
    expect_needed(["link cc -> /gen1/cc", "skip gcc"])
  })
}

test "--needed only counts on a relative entry for a command that's wanted by a relative path"
    with scenarios {
  (search_list, wants, row) = each(
    ("here:/gen1:/gen2", "want cc /gen2/cc", "link cc -> /gen2/cc"),
    ("here", "want cc /gen2/cc", "link cc -> /gen2/cc"),
    ("{to_root}/gen1:/gen2", "want cc /gen2/cc", "link cc -> /gen2/cc"),
    ("here:/gen2:/gen1", "want cc /gen2/cc", "skip cc"),
    ("here:/gen1", "want cc here/cc", "skip cc"),
    ("here:/gen1", "want cc /gen2/cc\nwant cc here/cc", "link cc -> /gen2/cc"),
    ("here:/gen1", "want cc here/cc\nwant cc /gen2/cc", "link cc -> WORK/here/cc"),
  )

  with_lab("bench a /gen2\nbench b {search_list}\n{wants}", () => {
    make_link("here", "/gen2")
    expect_needed([row.replace("WORK/here/cc", disk.absolute("here/cc"))])
  })
}

test "--needed doesn't count on a relative entry whose copy leads through another link"
    with scenarios {
  with_lab("bench a tools\nwant cc /gen1/cc\nwant gcc /gen1/cc", () => {
    make_link("tools/cc", "/pins/gcc")
    expect_needed(["link cc -> /gen1/cc", "link gcc -> /gen1/cc"])
  })
}

test "--needed keeps the link that a wanted script's #! line names" with scenarios {
  with_lab("bench a /pins:/tools\nwant flash /tools/flash\nwant python /tools/python", () => {
    make_program("/tools/python")
    make_file("/tools/flash", "#!/pins/python\n")
    for name in ["flash", "python"] { make_link("/pins/{name}", "/tools/{name}") }
    expect_needed(["remove flash", "keep python -> /tools/python"])
  })
}

test "--needed plans a link that's on the way to starting any winner, by any #! path"
    with scenarios {
  line = each(
    "/pins/py",
    "/alias/./py -u",
    "/opt/python",
    "/opt/inner",
    "/bin/env /pins/py",
    "/bin/env -S/pins/py -u",
    "/bin/env /opt/inner",
    "/bin/env tcl",
    "/bin/env -S -i '/pins/py'",
    "/bin/nice /opt/python",
  )

  with_signing_script(line, () => {
    expect_needed(["link py -> /gen1/py"])
    make_link("/pins/py", "/gen1/py")
    expect_needed(["keep py -> /gen1/py"])
  })
}

test "--needed plans none for env's search, or for a script that isn't started" with scenarios {
  line = each("/gen1/py", "/bin/env py", "/bin/env python", "/bin/nice py", "/pins/../gen1/py")
  with_signing_script(line, () => {
    make_link("/late/python", "/pins/py")
    make_file("/late/sign", "#!/pins/py\n")
    make_file("/late/plain", "#!/pins/py\n", mode: 0o644)
    expect run_command("pin lab /pins --needed").stdout.starts_with("folder /pins\n  skip py\n")
  })
}

test "--needed goes by the scripts that win once the links are made" with scenarios {
  with_lab("bench a /tools\nwant py /tools/py\nwant sign /new/sign", () => {
    make_program("/tools/py")
    make_file("/new/sign", "#!/pins/py\n")
    expect_needed(["link py -> /tools/py", "link sign -> /new/sign"])

    make_file("/tools/sign", "#!/pins/py\n")
    make_program("/new/sign")
    expect_needed(["skip py", "link sign -> /new/sign"])
  })
}

test "a link that's planned for a #! line counts for the other links" with scenarios {
  wants = "want cc /gen1/cc\nwant py /gen1/py\nwant tcl /gen1/tcl"
  with_lab("bench a /tools:/gen1\n{wants}", () => {
    for path in ["/gen1/py", "/gen1/tcl"] { make_program(path) }
    make_file("/tools/sign", "#!/pins/py\n")

    // It brings about a rival to cc, and hides the script that needed tcl.
    make_link("/tools/cc", "/pins/py")
    make_link("/tools/flash", "/pins/py")
    make_file("/gen1/flash", "#!/pins/tcl\n")
    expect_needed(["link cc -> /gen1/cc", "link py -> /gen1/py", "skip tcl"])
  })
}

test "a link stays if it hides the very script that would need it" with scenarios {
  with_lab("bench a /tools:/gen1\nwant py /gen1/py", () => {
    make_program("/gen1/py")
    make_link("/tools/flash", "/pins/py")
    make_file("/gen1/flash", "#!/pins/py\n")
    expect_needed(["link py -> /gen1/py"])
  })
}

test "--needed shows what breaks once a link that's only a loader is gone" with scenarios {
  with_lab("bench a /pins:/tools\nwant py /tools/py", () => {
    make_program("/tools/py")
    make_link("/pins/py", "/tools/py")
    make_file("/tools/sign", elf_file("/pins/py"))
    expect_only_stdout("pin lab /pins --needed", 1, """
      folder /pins
        remove py
      bench a
        keep PATH=/pins:/tools
        wanted py
          wins     /tools/py
        also changes sign
          was      /tools/sign
          wins     /tools/sign
            via    /pins/py
            fails  /pins/py: no such file
      """)
  })
}

test "--needed reports the wants that can't be pinned, as pin does without it" with scenarios {
  wants = each("want cc /gen1/cc\nwant ld /gen3/ld\nwant cc /gen2/cc", "want flash /gen3/flash")
  with_lab("bench a /gen1\n{wants}", () => {
    command = "pin lab pins {each("", "--script")}"
    result = run_command("{command} --needed")
    expect result.exit_code == 1 and result == run_command(command)
  })
}

test "--needed only minds that a link wouldn't work if it plans that link" with scenarios {
  with_lab("bench a /gen1\nwant ld /chain/40", () => {
    make_program("/chain/0")
    for depth in 1..=40 { make_link("/chain/{depth}", "{depth - 1}") }
    result = run_command("pin lab /pins --needed")
    expect result.exit_code == 1 and result == run_command("pin lab /pins")

    make_link("/gen1/ld", "/chain/0")
    expect_needed(["skip ld"])
  })
}

test "--needed is only for pin, and for the whole lab" with scenarios {
  with_lab("bench a gen1\nbench b gen1\nwant cc /gen1/cc", () => {
    reason = "--needed can't be used with -b, since the folder serves the whole lab"
    expect_refusal("pin lab pins --needed -b a", "", reason)
    expect_refusal("-b a --bench b pin lab pins --script --needed", "", reason)

    for command in ["which", "hidden", "diff", "order"] {
      result = run_command("{command} lab --needed")
      expect result.exit_code == 2 and result.stdout == "" and result.stderr.contains("--needed")
    }
  })
}
