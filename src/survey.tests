fn file(inode: Int, may_execute: Bool = true) -> Target {
  :found(FileId { device: 1, inode }, true, may_execute)
}

// Puts the targets in the folders /0, /1 and so on, and returns their roles in that order.
fn roles(targets: [Target]) -> List<Role> {
  var copies = Copies {}, folders: List<Text> = ["/empty"]
  for index, target in targets {
    folders.push("/{index}")
    copies.by_folder["/{index}"] = Entry { path: "/{index}/cc", target }
  }

  List.filled_by(folders.size, at => copies.role(folders, at)).filter_map(role => role)
}

test "the first executable file wins, and hides the others" {
  expect roles([file(1), file(2), file(3)]) == [:wins, :hidden, :hidden]
}

test "what can't be executed neither wins nor counts as hidden" {
  folder = Target.found(FileId { device: 1, inode: 9 }, false, true)
  dud = each(file(9, may_execute: false), folder, :missing, :unresolvable, :denied)
  expect roles([dud, file(1), dud]) == [:skipped, :wins, :skipped]
}

test "a second path to a file points to the first" {
  expect roles([file(1), file(2), file(1), file(2)])
    == [:wins, :hidden, :same_file_as("/0/cc"), :same_file_as("/1/cc")]
}

test "the same inode on another device is another file" {
  expect roles([file(1), :found(FileId { device: 2, inode: 1 }, true, true)]) == [:wins, :hidden]
}
