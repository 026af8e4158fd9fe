// Works out from a survey what Linux would load to start a file, without starting anything.
part lemmas/launch

import ./header { Shebang }
import ./survey { Entry, FileId, Survey, Target, has_header }

const max_nested_scripts = 5  // One execve gives up after this many #! lines.

pub type Ending =
  | starts
  | blocked          // the last interpreter can't be executed
  | not_found(Text)  // env finds no usable command of this name
  | no_interpreter   // the last file's #! line names none, and Linux denies it
  | too_deep
  | endless     // env leads back to a script that's already starting
  | no_format   // Linux refuses the last file, and a shell may read the script instead
  | binary      // Linux refuses the last file, and no shell can read it either
  | unreadable  // the last file may or may not be a script
  | unclear_env
  | wrapped_env  // env is a script, which may start anything

// `interpreters` is in the order that they're loaded, and includes env itself. A program's loader
// is only there if it can't be executed.
pub data Launch { interpreters: List<Entry> = [], ending: Ending }

pub fn Ending.is_failure(self) -> Bool {
  match self {
    :blocked | :not_found(_) | :no_interpreter | :too_deep | :endless | :binary => true
    :starts | :no_format | :unreadable | :unclear_env | :wrapped_env => false
  }
}

// Whether more may be loaded than could be worked out.
pub fn Ending.is_unknown(self) -> Bool {
  match self {
    :unreadable | :unclear_env | :wrapped_env => true
    :starts | :no_format => false
    :blocked | :not_found(_) | :no_interpreter | :too_deep | :endless | :binary => false
  }
}

// Both lists have the same files, in the same order, for each command that a script asks env for.
pub spec fn are_alike_to_env(survey: Survey, one: [Text], other: [Text]) -> Bool {
  every _, header in survey.headers {
    if header is :script(line)
        and line.env_command() is some(:search(name))
        and survey.commands.get(name) is some(copies) {
      copies.files_met(one) == copies.files_met(other)
    }
  }
}

// Follows `start` through its interpreters, on a bench that searches `folders`.
pub fn follow(survey: Survey, folders: [Text], start: Entry) -> Launch {
  proved require has_header(survey.headers, start.target)
  claim terminates
  claim Trail { files: files_of(result.interpreters), ending: result.ending }
    == trail(survey, folders, start.target, [])
  claim if result.ending is :blocked {
    (result.interpreters.last() else start).executable() is none
  }

  var interpreters = List<Entry>(), current = start, started = Set<FileId>()
  loop {
    invariant has_header(survey.headers, current.target)
    invariant current == (interpreters.last() else start)
    invariant every id in started { survey.headers.has(id) }
    invariant started.size <= survey.headers.size
    invariant trail(survey, folders, start.target, [])
      == trail(survey, folders, current.target, started.keys()).after(files_of(interpreters))
    decreases survey.headers.size - started.size

    if current.executable() is some(id) {
      if started.has(id) { return Launch { interpreters, ending: :endless } }
      started.add(id)

      // Each pass starts a new file, and the survey has only so many.
      proof pigeonhole(started.keys(), file => file, survey.headers.keys())
    }

    exec = execve(survey, current.target)
    interpreters.extend(exec.interpreters)
    if exec.ending is not :starts { return Launch { interpreters, ending: exec.ending } }

    current = match exec.last_line?.env_command() {
      none => return Launch { interpreters, ending: :starts }
      some(:script_itself) => return Launch { interpreters, ending: :endless }
      some(:unclear) => return Launch { interpreters, ending: :unclear_env }
      some(:path(path)) => survey.paths[path]
      some(:search(name)) => execvp_choice(survey, folders, name)
        else return Launch { interpreters, ending: :not_found(name) }
    }

    interpreters.push(current)
  }
}

// Returns each #! line that's met on the way to starting any of these files, on a bench that
// searches `folders`. That includes the copies that env tries and passes over.
pub fn lines_met(survey: Survey, folders: [Text], take starts: List<Target>) -> List<Shebang> {
  proved require every start in starts { has_header(survey.headers, start) }

  var lines = List<Shebang>(), seen = Set<FileId>(), ahead = starts
  while ahead.pop() is some(target) {
    invariant every other in ahead { has_header(survey.headers, other) }

    file = target.executable() else continue
    :script(line) = survey.headers[file] else continue
    if not seen.add(file) { continue }

    lines.push(line)
    ahead.push(survey.paths[line.interpreter].target)
    match line.env_command() {
      some(:path(path)) => ahead.push(survey.paths[path].target)
      some(:search(name)) => ahead.append(execvp_tries(survey, folders, name))
      some(:script_itself | :unclear) | none => {}
    }
  }

  lines
}

// The kernel's part of a launch. `last_line` is the #! line that the last interpreter obeys.
data Exec { interpreters: List<Entry> = [], last_line: Shebang? = none, ending: Ending }

fn execve(survey: Survey, start: Target) -> Exec {
  proved require has_header(survey.headers, start)
  claim never panics
  claim terminates
  claim if start.executable() is none {
    result.ending is :blocked and result.interpreters.is_empty()
  }

  claim if result.ending is :blocked {
    (result.interpreters.last()?.target else start).executable() is none
  }

  claim if result.last_line is some(line) { has_line(survey, line) }

  var interpreters = List<Entry>(), last_line: Shebang? = none, is_env_wrapped = false
  loop {
    invariant has_header(survey.headers, interpreters.last()?.target else start)
    decreases max_nested_scripts + 1 - interpreters.size

    id = (interpreters.last()?.target else start).executable()
      else return Exec { interpreters, ending: :blocked }
    if interpreters.size > max_nested_scripts { return Exec { interpreters, ending: :too_deep } }

    match survey.headers[id] {
      :program(some(loader)) if survey.paths[loader].executable() is none => {
        interpreters.push(survey.paths[loader])
        return Exec { interpreters, ending: :blocked }
      }
      :program(_) if is_env_wrapped => return Exec { interpreters, ending: :wrapped_env }
      :program(_) => return Exec { interpreters, last_line, ending: :starts }
      // If it's a script's interpreter that's refused, a shell reads that script.
      :binary if interpreters.is_empty() => return Exec { ending: :binary }
      :binary | :no_format => return Exec { interpreters, ending: :no_format }
      :no_interpreter => return Exec { interpreters, ending: :no_interpreter }
      :unreadable => return Exec { interpreters, ending: :unreadable }
      :script(shebang) => {
        interpreters.push(survey.paths[shebang.interpreter])
        if shebang.acts_as_env() { continue }
        if last_line?.env_command() is not none { is_env_wrapped = true }
        last_line = shebang
      }
    }
  }
}

// Returns the copy that env ends up with. It searches with execvp, and not as a shell does.
pub fn execvp_choice(survey: Survey, folders: [Text], name: Str) -> Entry? {
  proved require survey.commands.has(name)
  claim if result is some(entry) { has_header(survey.headers, entry.target) }
  claim result?.target == env_target(survey, folders, name)

  at = try find_execvp_stop(survey, folders, name)
  survey.commands[name].by_folder[folders[at]]
}

// Returns the copies that env passes over, and then any that it ends up with.
fn execvp_tries(survey: Survey, folders: [Text], name: Str) -> List<Target> {
  proved require survey.commands.has(name)
  claim every target in result { has_header(survey.headers, target) }

  copies = survey.commands[name]
  stop = find_execvp_stop(survey, folders, name)
  searched = if stop is some(at) { folders[..=at] } else { folders }
  searched.filter_map(folder => copies.by_folder.get(folder)?.target)
}

// Returns the position of the folder whose copy ends the search.
fn find_execvp_stop(survey: Survey, folders: [Text], name: Str) -> Size? {
  proved require survey.commands.has(name)
  claim if result is some(at) {
    at < folders.size
      and survey.commands[name].by_folder.get(folders[at]) is some(entry)
      and entry.target == env_target(survey, folders, name)
  } else {
    env_target(survey, folders, name) is none
  }

  copies = survey.commands[name]
  for at, folder in folders {
    invariant env_target(survey, folders[..at], name) is none

    proof env_keeps_its_choice(survey, folders, name, at + 1)
    entry = copies.by_folder.get(folder) else continue
    if ends_search(survey, entry.target) { return at }
  }

  none
}

// execvp tries each copy, and moves on if Linux answers that something is missing or forbidden. Any
// other answer ends the search, even if it's a failure.
fn ends_search(survey: Survey, target: Target) -> Bool {
  proved require has_header(survey.headers, target)
  claim never panics
  claim terminates
  claim if result { target.executable() is not none or target is :unresolvable }

  exec = execve(survey, target)
  match exec.ending {
    // A file that can't be executed is missing or forbidden, unless it's behind a loop of links.
    :blocked => (exec.interpreters.last()?.target else target) is :unresolvable
    // Linux takes the empty name for the interpreter's, and answers "permission denied" for it.
    :no_interpreter => false
    else => true
  }
}
