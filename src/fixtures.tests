// Puts tools on a test's fake disk, and lists the orders in which they could be searched.
import file_details
import io
import system

pub fn make_file(path: Str, contents: [u8], mode: Int = 0o755) {
  make_parent(path)
  io.save(system.any_path(path), contents)
  file_details.chmod(system.any_path(path), mode)
}

pub fn make_program(path: Str, mode: Int = 0o755) { make_file(path, "\u{7f}ELF", mode) }

pub fn make_link(path: Str, target: Str) {
  make_parent(path)
  file_details.make_symlink(system.any_path(target), system.any_path(path))
}

fn make_parent(path: Str) {
  last_slash = path.find_last('/') else return
  io.make_folders(system.any_path(path[..=last_slash]))
}

pub fn all_orders(folders: [Text]) -> List<List<Text>> {
  if folders.is_empty() { return [[]] }
  folders.flat_map(first => {
    all_orders(folders.filter(other => other != first)).map(rest => [first] + rest)
  })
}
