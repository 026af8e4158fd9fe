import system

test "a lab file has benches, wants, comments and quotes" {
  lab = parse("""
    # The lab upstairs
    bench old /gen1:/usr/bin  # not upgraded yet

    bench 'new one' "/my tools:/gen1"\r
    want gcc /gen1/gcc
    """)

  expect lab.benches == [
    Bench { name: "old", folders: ["/gen1", "/usr/bin"] },
    Bench { name: "new one", folders: ["/my tools", "/gen1"] },
  ]
  expect lab.wants == [Want { command: "gcc", path: "/gen1/gcc", line_number: 5 }]
}

test split_search_list {
  "/a:/b:/a" => ["/a", "/b"]
  ":/a"      => [".", "/a"]
  "/a::/b:"  => ["/a", ".", "/b"]
  ""         => ["."]
}

test "a folder's name keeps bytes that aren't UTF-8" {
  lab = parse(concat(["bench b /caf", [0xe9]]))
  expect system.raw_name_bytes(lab.benches[0].folders[0]) == concat(["/caf", [0xe9]])
}

test "a mistake is reported with its line" {
  (line, mistake) = each(
    ("bench b /a\0", Mistake.nul_byte),
    ("bench b '/a", Mistake.bad_quotes),
    ("bench b", Mistake.unknown_line),
    ("bench b /my tools", Mistake.unknown_line),
    ("wants cc /a/cc", Mistake.unknown_line),
    ("bench first /b", Mistake.repeated_bench),
    ("want a/cc /a/cc", Mistake.bad_command),
    ("want '' /a/cc", Mistake.bad_command),
    ("want cc ''", Mistake.empty_path),
  )

  expect parse("bench first /a\n{line}\n") fails BadLine { line_number: 2, mistake: found }
    and found == mistake
}
