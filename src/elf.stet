// Reads as much of an ELF file as Linux does before it opens the file's loader.
import io
import system
import ./header { Header }
import ./pathname { max_path_bytes }

pub const magic = "\u{7f}ELF"

const executable_type = 2
const shared_type = 3  // A position-independent program has this type too.
const loader_segment = 3

// Where the fields are that differ between 32-bit and 64-bit files.
table Class | word_size: Size | table_at: Size | count_at: Size | row_size: Size | size_at: Size {
  narrow    | 4               | 28             | 44             | 32             | 16
  wide      | 8               | 32             | 56             | 56             | 32
}

data Layout { class: Class, is_big_endian: Bool }

// `start` is the beginning of `file`, and begins with `magic`.
pub fn read_header(file: io.File, start: [u8]) -> Header { program_in(file, start) else :binary }

// Returns none if the file isn't a program, or is cut short.
fn program_in(file: io.File, start: [u8]) -> Header? {
  class: Class = if start.get(4) == 1 { :narrow } else { :wide }
  layout = Layout { class, is_big_endian: start.get(5) == 2 }
  kind = try layout.number(start, 16, 2)
  if kind != executable_type and kind != shared_type { return none }

  count = try u16.of(try layout.number(start, class.count_at, 2))
  segments = try read_part(file, try layout.word(start, class.table_at), count * class.row_size)
  for row in segments.chunks(class.row_size) {
    if layout.number(row, 0, 4) != loader_segment { continue }
    size = try layout.word(row, class.size_at)
    if size > max_path_bytes + 1 { return none }  // The segment has the path's NUL too.
    name = try read_part(file, try layout.word(row, class.word_size), size)
    (path, some(_)) = name.cut(0) else return none
    return :program(system.decode_file_name(path))
  }

  :program(none)
}

fn read_part(file: io.File, at: Size, size: Size) -> List<u8>? {
  if at + size > file.size() { return none }
  file.read_exact(at, size)
}

fn Layout.word(self, bytes: [u8], at: Size) -> Size? { @number(bytes, at, @class.word_size) }

// Returns none if the bytes end first, or the number is too large to be a place in a file.
fn Layout.number(self, bytes: [u8], at: Size, size: Size) -> Size? {
  var digits = copy try bytes.slice(at, at + size), value: u64 = 0
  if not @is_big_endian { digits.reverse() }
  for digit in digits { value = (value <<% 8) | u64(digit) }
  Size.of(value)
}
