// Puts tools on a test's fake disk, and lists the orders in which they could be searched.
import file_details
import io
import system

pub fn make_file(path: Str, contents: [u8], mode: Int = 0o755) {
  make_parent(path)
  io.save(system.any_path(path), contents)
  file_details.chmod(system.any_path(path), mode)
}

pub fn make_program(path: Str, mode: Int = 0o755) { make_file(path, elf_file(none), mode) }

// A 64-bit program with one segment, which names its loader if it has one.
pub fn elf_file(loader: Str?) -> List<u8> {
  name = concat([loader else "", "\0"])
  var file = concat(["\u{7f}ELF", [2, 1, 1]])
  file.grow_to(16, 0)
  file.put_le16(2)  // It's an executable.
  file.grow_to(32, 0)
  file.put_le64(64)  // where the table of segments is
  file.grow_to(54, 0)
  file.put_le16(56)  // the size of a row
  file.put_le16(1)   // the number of rows
  file.grow_to(64, 0)

  file.put_le32(if loader is none { 1 } else { 3 })
  file.grow_to(72, 0)
  file.put_le64(120)  // where the segment is
  file.grow_to(96, 0)
  file.put_le64(u64(name.size))
  file.grow_to(120, 0)
  file + name
}

pub fn make_link(path: Str, target: Str) {
  make_parent(path)
  file_details.make_symlink(system.any_path(target), system.any_path(path))
}

fn make_parent(path: Str) {
  last_slash = path.find_last('/') else return
  io.make_folders(system.any_path(path[..=last_slash]))
}

pub fn all_orders(folders: [Text]) -> List<List<Text>> {
  if folders.is_empty() { return [[]] }
  folders.flat_map(first => {
    all_orders(folders.filter(other => other != first)).map(rest => [first] + rest)
  })
}
