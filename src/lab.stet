// The lab file, which gives each bench's search list and the copies that the lab wants:
//
//     bench old /opt/gen1/bin:/usr/bin
//     want gcc /opt/gen5/bin/gcc
import shlex
import system

// A name that a shell would look for on its search list.
pub type CommandName = Text
  where not it.is_empty() and not it.has('/'), "a command's name can't be empty or have a slash"

// `folders` is in search order, and is spelled as the lab file spells it.
pub data Bench { name: Text, folders: List<Text> }

pub data Want { command: CommandName, path: Text, line_number: Int }
pub data Lab { benches: List<Bench> = [], wants: List<Want> = [] }

pub table Mistake | message: Str {
  nul_byte        | "a line can't have a NUL byte"
  bad_quotes      | "a quote or an escape isn't complete"
  unknown_line    | "expected `bench NAME FOLDER:FOLDER...` or `want COMMAND FILE`"
  repeated_bench  | "there's already a bench with this name"
  bad_command     | "a command's name can't be empty or have a slash"
  empty_path      | "the wanted file's path is empty"
}

pub data BadLine { line_number: Int, mistake: Mistake }

// Returns each command once, in the order of their first wants.
pub fn wanted_commands(wants: [Want]) -> Set<Text> {
  claim every name: Text { result.has(name) == wants.any(want => want.command == name) }

  Set.of(wants.map(want => Text(want.command)))
}

// The file needn't be UTF-8, since a folder's name needn't be.
pub fn parse(contents: [u8]) -> Lab {
  var lab = Lab {}
  for index, line in system.decode_file_name(contents).lines() {
    line_number = index + 1
    lab.add_line(line, line_number) catch mistake { fail BadLine { line_number, mistake } }
  }

  lab
}

fn Lab.add_line(edit self, line: Str, line_number: Int) {
  if line.has(0) { fail Mistake.nul_byte }
  words = shlex.split(line, skip_comments: true) else fail Mistake.bad_quotes
  match words {
    [] => {}
    ["bench", name, search_list] => {
      if @benches.any(bench => bench.name == name) { fail Mistake.repeated_bench }
      @benches.push(Bench { name, folders: split_search_list(search_list) })
    }
    ["want", name, path] => {
      command = CommandName.of(name) else fail Mistake.bad_command
      if path.is_empty() { fail Mistake.empty_path }
      @wants.push(Want { command, path, line_number })
    }
    else => fail Mistake.unknown_line
  }
}

// As in PATH, an empty entry is the working folder. A repeat is dropped, since it can never win.
fn split_search_list(search_list: Str) -> List<Text> {
  var folders = Set<Text>()
  for entry in search_list.split(':') {
    folders.add(if entry.is_empty() { "." } else { entry })
  }

  folders.keys()
}
