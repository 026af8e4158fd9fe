import file_details
import io
import system { Disk, FakeDisk, Fs }
import unix { FileControl, FileInfo }
import ./fixtures { make_file, make_link, make_program }

with Fs, Disk, FileInfo, FileControl = FakeDisk.new()

fn winner(folders: [Text], name: Str) -> Text? {
  survey(folders, [:command(name)]).commands[name].winner(folders)?.path
}

test "broken links, loops, folders and files without execute permission never win" {
  make_link("/broken/cc", "/gone/cc")
  make_link("/loop/cc", "cc")
  make_program("/folder/cc/inside")
  make_program("/plain/cc", mode: 0o644)
  make_link("/linked/cc", "../plain/cc")
  make_program("/good/cc")

  duds: List<Text> = ["/broken", "/loop", "/folder", "/plain", "/linked"]
  expect winner(duds, "cc") is none
  expect winner(duds + ["/good"], "cc") == "/good/cc"
  expect survey(duds, []).commands["cc"].by_folder.keys() == duds
}

test "symbolic links, hard links and linked folders lead to one file" {
  make_program("/real/cc")
  make_link("/soft/cc", "/real/cc")
  make_link("/alias", "real")
  io.make_folders("/hard")
  file_details.make_hard_link("/real/cc", "/hard/cc")
  make_program("/twin/cc")

  copies = survey(["/real", "/soft", "/alias", "/hard", "/twin"], []).commands["cc"]
  for folder in ["/soft", "/alias", "/hard"] {
    expect copies.executable_in(folder) == copies.executable_in("/real")
  }

  expect copies.executable_in("/twin") != copies.executable_in("/real")
}

test "a relative link starts from the folder that it's really in" {
  make_program("/opt/gen5/libexec/cc-5")
  make_link("/opt/gen5/libexec/cc", "cc-5")
  make_link("/opt/gen5/bin/cc", "../libexec/cc")
  make_link("/bin", "opt/gen5/bin")

  expect survey(["/bin/"], []).commands["cc"].by_folder["/bin/"].links
    == ["/opt/gen5/libexec/cc", "/opt/gen5/libexec/cc-5"]
}

test "a link to a file's name with a final slash is broken" {
  make_program("/real/cc-5")
  make_link("/real/cc", "cc-5")
  make_link("/a/cc", "/real/cc/")

  expect survey(["/a"], []).commands["cc"].by_folder["/a"]
    == Entry { path: "/a/cc", links: ["/real/cc/"], target: :missing }
}

test "a loop of links is shown once" {
  make_link("/a/cc", "cc1")
  make_link("/a/cc1", "cc")

  entry = survey(["/a"], []).commands["cc"].by_folder["/a"]
  expect entry.target == :unresolvable
  expect entry.links == ["/a/cc1", "/a/cc"]
}

test "a link that can't be read doesn't end the survey" {
  make_link("/a/cc", "gone")
  make_program("/b/cc")
  FileInfo.read_link_in.answer_next(:failed(:denied))
  expect winner(["/a", "/b"], "cc") == "/b/cc"
}

test "each folder's state is recorded" {
  make_program("/open/cc")
  make_link("/loop", "loop")
  file_details.make_folder("/blind", 0o300)
  file_details.make_folder("/shut", 0o600)

  expect survey(["/open", "/blind", "/gone", "/open/cc", "/loop", "/shut"], []).folders.values()
    == [:listed, :unlisted, :missing, :not_folder, :unresolvable, :denied]
}

test "a command wins from a folder that can be entered but not listed" {
  make_program("/blind/cc")
  make_program("/blind/secret")
  make_program("/open/cc")
  file_details.chmod("/blind", 0o100)

  folders: List<Text> = ["/blind", "/open"]
  expect survey(folders, []).commands["cc"].winner(folders)?.path == "/blind/cc"
  expect winner(folders, "secret") == "/blind/secret"
}

test "a failing disk ends the survey, and isn't taken for a missing file" {
  make_program("/a/cc")
  if each(true, false) {
    FileInfo.stat.answer_next(:failed(:other))
  } else {
    FileInfo.check_access.answer_next(:done)
    FileInfo.check_access.answer_next(:failed(:other))
  }

  expect survey(["/a"], []) fails io.Error { reason: :other, .. }
}

test "whichever call fails, the survey fails too or loses nothing" {
  make_program("/bin/env")
  make_program("/real/py-3")
  make_link("/a/py", "../real/py-3")
  make_link("/a/cc", "gone")
  make_file("/b/cc", "#!/bin/env py\n")
  folders: List<Text> = ["/a", "/b"]
  whole = survey(folders, [])

  found = simulate(() => survey(folders, [])) catch _ { return }
  expect found.folders == whole.folders and found.commands == whole.commands
  expect found.paths == whole.paths and found.headers == whole.headers
}

test "a disk's error at a link isn't taken for a file that can't be read" {
  make_program("/real/cc")
  make_link("/a/cc", "../real/cc")
  FileInfo.stat.answer_next(:failed(:other))
  expect disk.read_header("/a/cc") == :program(none)
}

// Each of these is tried as a link's text, an interpreter and a folder to search.
const paths_near_pins: List<Text> = [
  "/lab/pins",
  "/lab/pins/",
  "/lab/pins/py",
  "/lab/pins/py/",
  "/lab/pins//./py",
  "/lab/pins/old",
  "/lab/pins/old/py",
  "/lab/pins/../a",
  "/lab/pins/../a/py",
  "/lab/pins/../pins/py",
  "/lab/alias",
  "/lab/alias/py",
  "/lab/alias/../b/py",
  "/lab/a/py",
  "/lab/a/cc",
  "../pins/py",
  "../shut/../pins/py",
]

test "a survey that foresees a folder of links is the one that's taken once it's made" (
  choices: [u8; 4],
  old_py: u8?,
  is_there: Bool,
  pins_env: Bool,
) {
  paths = choices.map(choice => paths_near_pins[Int(choice) % paths_near_pins.size])
  for path in ["/bin/env", "/lab/a/py", "/lab/b/py"] { make_program(path) }
  file_details.make_folder("/lab/shut", 0o600)
  make_link("/lab/alias", "pins")
  make_link("/lab/a/cc", paths[0])
  make_link("/lab/b/cc", paths[1])
  make_file("/lab/a/sign", "#!{paths[2]} cc\n")
  if is_there {
    make_link("/lab/pins/old", "../b")
    if old_py is some(choice) {
      make_link("/lab/pins/py", paths_near_pins[Int(choice) % paths_near_pins.size])
    }
  }

  text: Text = if pins_env { "/bin/env" } else { "/lab/b/../b/py" }
  planned = PinFolder { ..disk.read_pin_folder("/lab/pins"), links: Map.of_pairs([("py", text)]) }
  folders: List<Text> = ["/lab/pins", paths[3], "/lab/a", "/lab/b"]
  foreseen = survey(folders, [], planned)

  for name in ["old", "py"] { io.remove("/lab/pins/{name}") }
  make_link("/lab/pins/py", text)
  real = survey(folders, [])
  expect foreseen.folders == real.folders and foreseen.headers == real.headers
  expect comparable(foreseen) == comparable(real)
}

test "whichever call fails, a survey that foresees links fails too or loses nothing" {
  make_program("/real/py-3")
  make_link("/pins/old", "/real/py-3")
  make_link("/a/py", "../pins/py")
  make_file("/a/cc", "#!/pins/old\n")
  links = Map.of_pairs([(Text("py"), Text("/real/py-3"))])
  planned = PinFolder { ..disk.read_pin_folder("/pins"), links }
  folders: List<Text> = ["/pins", "/a"]
  whole = survey(folders, [], planned)

  found = simulate(() => survey(folders, [], planned)) catch _ { return }
  expect found.folders == whole.folders and found.commands == whole.commands
  expect found.paths == whole.paths and found.headers == whole.headers
}

// Leaves out the inodes of folders, since a new one's can't be foreseen.
fn comparable(found: Survey) -> Set<Entry> {
  entries = found.commands.values().flat_map(copies => copies.by_folder.values())
  Set.of((entries + found.paths.values()).map(entry => match entry.target {
    :found(_, false, _) => Entry {
      ..entry,
      target: :found(FileId { device: 0, inode: 0 }, false, true),
    }
    else => entry
  }))
}
