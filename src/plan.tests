import system { Disk, FakeDisk, Fs }
import unix { FileControl, FileInfo }
import ./fixtures { make_file, make_link, make_program }
import ./lab { CommandName }
import ./scan

with Fs, Disk, FileInfo, FileControl = FakeDisk.new()

fn want(command: CommandName, path: Str) -> Want { Want { command, path, line_number: 1 } }

fn plan_for(folders: [Text], wants: [Want]) -> Plan {
  propose(scan.survey(folders, scan.leads_of(wants)), folders, wants)
}

fn make_two_generations() {
  for path in ["/a/cc", "/a/ld", "/b/cc", "/b/ld"] { make_program(path) }
}

test "a want may name its file by any path" {
  make_two_generations()
  make_link("/elsewhere/compiler", "/b/cc")
  expect plan_for(["/a", "/b"], [want("cc", "/elsewhere/compiler"), want("cc", "/b/cc")])
    == :order(["/b", "/a"])
}

test "wants for two copies of one command contradict each other" {
  make_two_generations()
  wants: List<Want> = [want("cc", "/a/cc"), want("cc", "/b/cc")]
  expect plan_for(["/a", "/b"], wants) == :contradictions([wants])
}

test "a link in a third folder settles a contradiction" {
  make_two_generations()
  make_link("/c/cc", "/a/cc")
  wants: List<Want> = [want("cc", "/a/cc"), want("ld", "/b/ld")]

  expect plan_for(["/a", "/b"], wants) == :contradictions([wants])
  expect plan_for(["/a", "/b", "/c"], wants) == :order(["/c", "/b", "/a"])
}

test "a copy that can't win is no rival, and can't be wanted" {
  make_link("/broken/cc", "gone")
  make_program("/plain/cc", mode: 0o644)
  make_program("/good/cc")
  make_program("/off_the_list/cc")
  folders: List<Text> = ["/broken", "/plain", "/good"]
  expect plan_for(folders, [want("cc", "/good/cc")]) == :order(folders)

  hopeless = want("cc", each("/broken/cc", "/plain/cc", "/gone/cc", "/good", "/off_the_list/cc"))
  expect plan_for(folders, [hopeless]) == :contradictions([[hopeless]])
}

test "a command that nobody asked about keeps its copy if it can" {
  for path in ["/a/cc", "/a/make", "/b/make", "/c/cc"] { make_program(path) }
  expect plan_for(["/a", "/b", "/c"], [want("cc", "/c/cc")]) == :order(["/c", "/a", "/b"])
}

test "where some commands have to change, the larger group is kept" {
  for path in ["/a/cc", "/c/cc", "/a/ar", "/b/ar"] { make_program(path) }
  for path in ["/b/ld", "/c/ld", "/b/nm", "/c/nm"] { make_program(path) }
  expect plan_for(["/a", "/b", "/c"], [want("cc", "/c/cc")]) == :order(["/b", "/c", "/a"])
}

test "a script keeps the interpreter that env finds, even if that isn't the shell's winner" {
  for path in ["/bin/env", "/b/py", "/b/cc", "/c/py", "/d/cc"] { make_program(path) }
  make_file("/a/py", "#!/gone\n")
  make_file("/a/sign", "#!/bin/env py\n")
  make_link("/loop", "loop")

  wants: List<Want> = [want("cc", "/d/cc")]
  expect plan_for(["/a", "/b", "/c", "/d"], wants) == :order(["/a", "/d", "/b", "/c"])
  expect plan_for(["/b", "/loop", "/a", "/d"], wants) == :order(["/d", "/b", "/loop", "/a"])
}

test "an order that already gives the wanted copies is kept" {
  make_two_generations()
  expect plan_for(["/b", "/a"], [want("cc", "/b/cc")]) == :order(["/b", "/a"])
}
