// What Linux makes of the first bytes of an executable file.
import system

pub const size = 256          // The kernel reads no more than this to find an interpreter.
const shell_sample_size = 80  // bash looks for a NUL in at least this much of the first line.

const blank = ascii_set(" \t")
const blank_to_env = ascii_set(" \t\r\u{b}\u{c}")
const around_word = ascii_set(" \t'\"")
const special_to_env = ascii_set(`'"\$#`)

// Linux passes all that follows the interpreter as one argument, even if it has spaces.
pub data Shebang { interpreter: Text, argument: Text? = none, links_to_env: Bool = false }

pub type Header =
  | program(loader: Text?)
  | script(Shebang)
  | no_interpreter  // its #! line ends at a NUL or the file's end before it names anything
  | no_format  // it's neither ELF nor a script with a usable #! line, but a shell would read it
  | binary  // Linux refuses it, and so does a shell
  | unreadable  // it may be executed, but not read

// What `#!/usr/bin/env ...` goes on to start.
pub type EnvCommand =
  | search(Text)  // a name to find on the search list
  | path(Text)
  | script_itself  // no command is named, so env takes the script's own path for one
  | unclear        // it has options, quotes or variables that could change what's found

// `start` is the first `size` bytes of a file that isn't ELF, or all of a shorter one.
pub fn parse(start: [u8]) -> Header {
  if not start.starts_with("#!") {
    (first_line, _) = start.first_items(shell_sample_size).cut('\n')
    return if first_line.has(0) { :binary } else { :no_format }
  }

  // The kernel's buffer is padded with NULs, and a NUL ends the line.
  var buffer = copy start.first_items(size)
  buffer.grow_to(size, 0)
  end = buffer.find_where(byte => byte is '\n' | 0) else size

  // A name that reaches the buffer's end may have been cut short, so Linux refuses it.
  name_start = buffer.skip(2, blank)
  name_end = name_start + (buffer[name_start..end].find_in(blank) else (end - name_start))
  if name_end == size { return :no_format }

  ends_with_nul = end < size - 1 and buffer[end] == 0

  // Linux takes a NUL for the end of an empty name, and denies that before a shell can step in.
  if name_start == name_end {
    return if ends_with_nul { :no_interpreter } else { :no_format }
  }

  rest = buffer[name_end..min(end, size - 1)]
  argument = if ends_with_nul { rest[rest.skip(0, blank)..] } else { rest.trim_chars(blank) }
  :script(Shebang {
    interpreter: system.decode_file_name(buffer[name_start..name_end]),
    argument: if argument.is_empty() { none } else { system.decode_file_name(argument) },
  })
}

pub fn is_named_env(path: Str) -> Bool { path == "env" or path.ends_with("/env") }

// Where coreutils is built as one program, env is a script that has this line.
pub fn Shebang.acts_as_env(self) -> Bool { @argument == "--coreutils-prog-shebang=env" }

// Any word with a slash counts as a path, since a program such as nice may start it.
pub fn Shebang.paths(self) -> List<Text> {
  var paths: List<Text> = [@interpreter]
  if @env_command() is some(:path(path)) { paths.push(path) }
  for word in (@argument else "").split_in(around_word) {
    if word.has('/') { paths.push(word) }
  }

  paths
}

// Returns none if the interpreter isn't env.
pub fn Shebang.env_command(self) -> EnvCommand? {
  if not is_named_env(@interpreter) and not @links_to_env { return none }
  argument = @argument else return :script_itself
  if (argument.strip_prefix("-S") else argument.strip_prefix("--split-string=")) is some(line) {
    return split_command(line)
  }

  if argument.starts_with("-") { return :unclear }
  if argument.has('=') { :script_itself } else { command_named(argument) }
}

// Finds the command in the line that follows env's -S. Words after the command don't matter.
fn split_command(line: Str) -> EnvCommand {
  for word in line.split_in(blank_to_env) {
    if word.is_empty() { continue }
    if word.starts_with("-")
        or word.starts_with("PATH=")
        or word.find_in(special_to_env) is not none {
      return :unclear
    }

    if not word.has('=') { return command_named(word) }
  }

  :script_itself
}

fn command_named(word: Str) -> EnvCommand {
  if word.has('/') { :path(word) } else { :search(word) }
}
