import shlex
import system
import ./survey { Entry }

// Returns a name or a path as one word for bash. Whoever can make a file chooses its name, so a
// line break, a terminal's escape or a byte that isn't UTF-8 is written as \xNN.
pub fn quote(name: Str) -> Text {
  if not name.chars.any(char => char.is_unsafe_to_print()) { return shlex.quote(name) }

  var word = "$'"
  for char in name.chars {
    if char.is_unsafe_to_print() or char is '\'' | '\\' {
      for byte in system.raw_name_bytes("{char}") { word.add("\\x{byte.hex(2)}") }
    } else {
      word.push_char(char)
    }
  }

  word + "'"
}

// Returns the entry's path, and each link after it.
pub fn route(entry: Entry) -> Text {
  var text = quote(entry.path)
  for link in entry.links { text.add(" -> {quote(link)}") }
  text
}

test quote {
  "/usr/bin/cc"  => "/usr/bin/cc"
  "/my tools/cc" => "'/my tools/cc'"
  "/bin/sh\r"    => `$'/bin/sh\x0d'`
  "it's\\\n"     => `$'it\x27s\x5c\x0a'`
}

expect quote(system.decode_file_name([0x61, 0xe9])) == `$'a\xe9'`

test "a quoted name is safe to print, and reads back" (name: Text) {
  word = quote(name)
  expect not word.chars.any(char => char.is_unsafe_to_print())

  // A name can't have a NUL, and shlex can't return the bytes that aren't UTF-8.
  if not name.has(0) and system.raw_name_bytes(name) == name.bytes {
    expect shlex.split(word) == [name]
  }
}
