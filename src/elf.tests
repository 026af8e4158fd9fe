import system { Disk, FakeDisk, Fs }
import unix { FileControl, FileInfo }
import ./disk
import ./fixtures { elf_file, make_file }

with Fs, Disk, FileInfo, FileControl = FakeDisk.new()

fn header_of(contents: [u8]) -> Header {
  make_file("/tool", contents)
  disk.read_header("/tool")
}

test "a program may name a loader" {
  expect header_of(elf_file(none)) == :program(none)
  expect header_of(elf_file("/lib/ld.so")) == :program("/lib/ld.so")
}

test "a loader's path may have 4,095 bytes, and no more" {
  longest = "/".repeat(4095)
  expect header_of(elf_file(longest)) == :program(longest)
  expect header_of(elf_file("{longest}x")) == :binary
}

test "a 32-bit program's loader is found, in either order of bytes" {
  is_big = each(false, true)
  var file = concat([magic, [1, if is_big { 2 } else { 1 }]])
  file.grow_to(84, 0)

  // The type, the table's place and its rows, and then the one row's type, place and size.
  for (at, size, value) in [
    (16, 2, 2),
    (28, 4, 52),
    (44, 2, 1),
    (52, 4, 3),
    (56, 4, 84),
    (68, 4, 4),
  ] {
    file[if is_big { at + size - 1 } else { at }] = u8(value)
  }

  expect header_of(concat([file, "/ld\0"])) == :program("/ld")
}

test "a file that's cut short anywhere in its headers can't start" {
  whole = elf_file("/ld")
  for size in magic.size..whole.size { expect header_of(whole[..size]) == :binary }
}

test "a damaged file doesn't end the survey" (changes: List<(u8, u8)>) {
  var file = elf_file("/ld")
  for (at, byte) in changes { file[magic.size + at % (file.size - magic.size)] = byte }
  expect header_of(file) is :program(_) | :binary
}
