import file_details
import system { Disk, FakeDisk, Fs }
import unix { FileControl, FileInfo }
import ./fixtures { elf_file, make_file, make_link, make_program }
import ./scan

with Fs, Disk, FileInfo, FileControl = FakeDisk.new()

// Starts a script that has this first line, and returns its interpreters' paths and the ending.
fn launch_of(line: Str, folders: [Text] = []) -> (List<Text>, Ending) {
  make_program("/bin/env")
  make_file("/script", "#!{line}\n")
  found = scan.survey(folders, [:path("/script")])
  launch = follow(found, folders, found.paths["/script"])
  (launch.interpreters.map(entry => entry.path), launch.ending)
}

test "an interpreter may be a script too, five deep" {
  make_program("/0")
  for depth in 1..=5 { make_file("/{depth}", "#!/{depth - 1}\n") }

  expect launch_of("/4") == (["/4", "/3", "/2", "/1", "/0"], :starts)
  expect launch_of("/5").1 == :too_deep
  expect launch_of("/script").1 == :too_deep
}

test "an interpreter has to be executable" {
  make_program("/plain", mode: 0o644)
  make_link("/broken", "gone")
  path = each("/gone", "/plain", "/broken", "/bin")
  expect launch_of(path) == ([path], :blocked)
}

test "an interpreter that can't be read, or has no format, is told from a program" {
  make_program("/secret", mode: 0o100)
  make_file("/text", "echo hi\n")

  expect launch_of("/secret") == (["/secret"], :unreadable)
  expect launch_of("/text") == (["/text"], :no_format)
}

test "env searches the bench's folders in their order" {
  make_program("/a/python")
  make_program("/b/python")

  expect launch_of("/bin/env python", ["/a", "/b"]) == (["/bin/env", "/a/python"], :starts)
  expect launch_of("/bin/env -S python -u", ["/b", "/a"]) == (["/bin/env", "/b/python"], :starts)
  expect launch_of("/bin/env /b/python", ["/a"]) == (["/bin/env", "/b/python"], :starts)
  expect launch_of("/bin/env python -u", ["/a"]) == (["/bin/env"], :not_found("python -u"))
  expect launch_of("/bin/env -S -i python", ["/a"]) == (["/bin/env"], :unclear_env)
}

test "env passes over a copy whose interpreter is missing, but not a loop of links" {
  make_file("/stale/python", "#!/gone\n")
  make_link("/loop/python", "python")
  make_program("/good/python")

  expect launch_of("/bin/env python", ["/stale", "/good"])
    == (["/bin/env", "/good/python"], :starts)
  expect launch_of("/bin/env python", ["/loop", "/good"])
    == (["/bin/env", "/loop/python"], :blocked)
}

test "a program whose loader is missing can't start, and env passes over it" {
  make_program("/lib/ld64.so")
  make_file("/old/python", elf_file("/lib/ld32.so"))
  make_file("/new/python", elf_file("/lib/ld64.so"))

  expect launch_of("/old/python") == (["/old/python", "/lib/ld32.so"], :blocked)
  expect launch_of("/bin/env python", ["/old", "/new"]) == (["/bin/env", "/new/python"], :starts)
}

test "a script that env leads back to never starts" {
  make_file("/shims/python", "#!/bin/env python\n")
  make_program("/good/python")

  expect launch_of("/bin/env python", ["/shims", "/good"]).1 == :endless
  expect launch_of("/bin/env").1 == :endless
}

test "env is followed through a link of another name" {
  make_program("/a/python")
  make_link("/genv", "bin/env")
  expect launch_of("/genv python", ["/a"]) == (["/genv", "/a/python"], :starts)
}

test "env is followed where coreutils is one program, and env a script for it" {
  for path in ["/a/python", "/single/coreutils"] { make_program(path) }
  make_file("/single/env", "#!/single/coreutils --coreutils-prog-shebang=env\n")
  expect launch_of("/single/env python", ["/a"])
    == (["/single/env", "/single/coreutils", "/a/python"], :starts)
}

test "what any other script named env starts is unknown" {
  make_program("/bin/sh")
  make_file("/wrap/env", "#!/bin/sh\n")
  expect launch_of("/wrap/env python").1.is_unknown()
}

test "env finds an interpreter in a folder that can't be listed" {
  make_program("/blind/python")
  file_details.chmod("/blind", 0o100)
  expect launch_of("/bin/env python", ["/blind"]) == (["/bin/env", "/blind/python"], :starts)
}
