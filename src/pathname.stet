// What can be told from a path's text alone, without looking at the disk.

pub const max_name_bytes = 255

// This doesn't count the NUL at the end. It's also the most that a link's text can have.
pub const max_path_bytes = 4095

// Any other path depends on the working folder.
pub fn is_absolute(path: Str) -> Bool { path.starts_with("/") }

test is_absolute {
  "/"       => true
  "/../bin" => true
  "bin/"    => false
  "~/bin"   => false
  ""        => false
}
