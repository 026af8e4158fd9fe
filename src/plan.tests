import system { Disk, FakeDisk, Fs }
import unix { FileControl, FileInfo }
import ./fixtures { all_orders, make_file, make_link, make_program }
import ./lab { CommandName }
import ./outcome { Change }
import ./scan

with Fs, Disk, FileInfo, FileControl = FakeDisk.new()

fn want(command: CommandName, path: Str) -> Want { Want { command, path, line_number: 1 } }

fn plan_for(folders: [Text], wants: [Want]) -> Plan {
  propose(scan.survey(folders, scan.leads_of(wants)), folders, wants)
}

fn side_effects(found: Survey, current: [Text], order: [Text], wants: [Want]) -> List<Text> {
  Change { before: found, current, after: found, order }.side_effects(wants)
}

fn make_two_generations() {
  for path in ["/a/cc", "/a/ld", "/b/cc", "/b/ld"] { make_program(path) }
}

test "a want may name its file by any path" {
  make_two_generations()
  make_link("/elsewhere/compiler", "/b/cc")
  expect plan_for(["/a", "/b"], [want("cc", "/elsewhere/compiler"), want("cc", "/b/cc")])
    == :order(["/b", "/a"])
}

test "wants for two copies of one command contradict each other" {
  make_two_generations()
  wants: List<Want> = [want("cc", "/a/cc"), want("cc", "/b/cc")]
  expect plan_for(["/a", "/b"], wants) == :contradictions([wants])
}

test "a link in a third folder settles a contradiction" {
  make_two_generations()
  make_link("/c/cc", "/a/cc")
  wants: List<Want> = [want("cc", "/a/cc"), want("ld", "/b/ld")]

  expect plan_for(["/a", "/b"], wants) == :contradictions([wants])
  expect plan_for(["/a", "/b", "/c"], wants) == :order(["/c", "/b", "/a"])
}

test "a copy that can't win is no rival, and can't be wanted" {
  make_link("/broken/cc", "gone")
  make_program("/plain/cc", mode: 0o644)
  make_program("/good/cc")
  make_program("/off_the_list/cc")
  folders: List<Text> = ["/broken", "/plain", "/good"]
  expect plan_for(folders, [want("cc", "/good/cc")]) == :order(folders)

  hopeless = want("cc", each("/broken/cc", "/plain/cc", "/gone/cc", "/good", "/off_the_list/cc"))
  expect plan_for(folders, [hopeless]) == :contradictions([[hopeless]])
}

test "a command that nobody asked about keeps its copy if it can" {
  for path in ["/a/cc", "/a/make", "/b/make", "/c/cc"] { make_program(path) }
  expect plan_for(["/a", "/b", "/c"], [want("cc", "/c/cc")]) == :order(["/c", "/a", "/b"])
}

test "where some commands have to change, the larger group is kept" {
  for path in ["/a/cc", "/c/cc", "/a/ar", "/b/ar"] { make_program(path) }
  for path in ["/b/ld", "/c/ld", "/b/nm", "/c/nm"] { make_program(path) }
  expect plan_for(["/a", "/b", "/c"], [want("cc", "/c/cc")]) == :order(["/b", "/c", "/a"])
}

test "a script keeps the interpreter that env finds, even if that isn't the shell's winner" {
  for path in ["/bin/env", "/b/py", "/b/cc", "/c/py", "/d/cc"] { make_program(path) }
  make_file("/a/py", "#!/gone\n")
  make_file("/a/sign", "#!/bin/env py\n")
  make_link("/loop", "loop")

  wants: List<Want> = [want("cc", "/d/cc")]
  expect plan_for(["/a", "/b", "/c", "/d"], wants) == :order(["/a", "/d", "/b", "/c"])
  expect plan_for(["/b", "/loop", "/a", "/d"], wants) == :order(["/d", "/b", "/loop", "/a"])
}

test "an order that already gives the wanted copies is kept" {
  make_two_generations()
  expect plan_for(["/b", "/a"], [want("cc", "/b/cc")]) == :order(["/b", "/a"])
}

// Two entries of these lists lead to /b: `here`, which is relative, and `/b`.
fn order_with_two_entries(search_list: Str, wants_ld: Bool) -> Text {
  for path in ["/a/cc", "/b/cc", "/a/ld", "/c/ld", "/d/make"] { make_program(path) }
  make_link("here", "/b")
  make_link("mirror/cc", "/b/cc")
  folders = search_list.split(':').map(folder => Text(folder))
  wants: List<Want> = if wants_ld { [want("ld", "/c/ld")] } else { [want("cc", "/b/cc")] }
  :order(order) = plan_for(folders, wants) else panic("some order meets the want")
  order.join(":")
}

test "of two entries for one folder, it's the absolute one that moves forward" {
  (search_list, proposed) = each(
    ("/a:here:/b", "/b:/a:here"),
    ("/a:/b:here", "/b:/a:here"),
    ("/a:here:/d:/b", "/b:/a:here:/d"),
    ("/a:here:./here:/b", "/b:/a:here:./here"),
    ("here:/a:/b", "here:/a:/b"),
    ("/a:here:./here", "here:/a:./here"),
    ("/a:mirror:/b", "mirror:/a:/b"),
  )

  expect order_with_two_entries(search_list, wants_ld: false) == proposed
}

test "the absolute entry also moves forward to keep a command that nobody asked about" {
  make_program("/b/ar")
  make_program("/c/ar")
  make_program("/e/ld")
  expect order_with_two_entries("/e:here:/c:/b", wants_ld: true) == "/b:/c:/e:here"
}

test "a relative entry keeps its turn where its folder needn't move" {
  make_program("/e/ld")
  (search_list, proposed) =
    each(("here:/a:/b:/c", "here:/b:/c:/a"), ("/e:here:/c:/b", "here:/c:/e:/b"))

  expect order_with_two_entries(search_list, wants_ld: true) == proposed
}

type Tool = absent | program | stale_script | link_to_first | looping_link
data Generation { cc: Bool, py: Tool }

fn install(path: Str, tool: Tool) {
  match tool {
    :absent => {}
    :program => make_program(path)
    :stale_script => make_file(path, "#!/gone\n")
    :link_to_first => make_link(path, "/a/py")
    :looping_link => make_link(path, "py")
  }
}

test "if some order meets the want and changes nothing else, so does the proposal" (
  generations: [Generation; 4],
) {
  folders: List<Text> = ["/a", "/b", "/c", "/d"]
  for path in ["/bin/env", "/d/cc"] { make_program(path) }
  make_file("/a/sign", "#!/bin/env py\n")
  for at, generation in generations {
    if generation.cc { make_program("{folders[at]}/cc") }
    install("{folders[at]}/py", generation.py)
  }

  wants: List<Want> = [want("cc", "/d/cc")]
  found = scan.survey(folders, scan.leads_of(wants))

  // A script that fails now has nothing to keep.
  if outcome.of(found, folders, "sign").is_broken() { return }

  harmless = all_orders(folders).filter(order => {
    found.commands["cc"].winner(order)?.path == "/d/cc"
      and side_effects(found, folders, order, wants).is_empty()
  })

  expect propose(found, folders, wants) is :order(proposed)
    and (harmless.is_empty() or harmless.has(proposed))
}

data Shelf { has_cc: Bool, has_ld: Bool, has_py: Bool }

test "a want that a new order meets is met from any working folder, and nothing else differs" (
  shelves: [Shelf; 3],
  ranks: [u8; 6],
) {
  // Each folder is on the list twice. `spelled_out` is the same list with no relative entry.
  var entries = List<(u8, Text)>()
  for at, shelf in shelves {
    make_program("/gen{at}/only{at}")
    if shelf.has_cc or at == 0 { make_program("/gen{at}/cc") }
    if shelf.has_ld or at == 1 { make_program("/gen{at}/ld") }
    if shelf.has_py { make_program("/gen{at}/py") }
    for link in ["way{at}", "/way{at}"] { make_link(link, "/gen{at}") }
    entries.append([(ranks[at], "way{at}"), (ranks[at + 3], "/gen{at}")])
  }

  folders = entries.sorted_by(entry => entry.0).map(entry => entry.1)
  spelled_out = folders.map(folder => "/{folder.trim_prefix("/")}")
  wants: List<Want> = [want("cc", "/gen0/cc"), want("ld", "/gen1/ld")]
  :order(usual) = plan_for(spelled_out, wants) else return
  :order(order) = plan_for(folders, wants) else panic("the lists have the same folders")

  found = scan.survey(folders + spelled_out, scan.leads_of(wants))
  expect side_effects(found, usual, order, []).is_empty()
  if usual == spelled_out { expect order == folders }

  elsewhere = order.filter(folder => folder.starts_with("/"))
  for one in wants {
    (copies, file) = (found.commands[one.command], found.paths[one.path].executable())
    expect copies.winning_file(folders) == file or copies.winning_file(elsewhere) == file
  }
}
