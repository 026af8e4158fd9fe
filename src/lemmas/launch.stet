// Describes a launch without any of its paths, to show that only the files matter to it.
part of launch

// The files that are loaded after the first, and how it ends.
pub spec data Trail { files: [FileId?], ending: Ending }

spec fn Trail.after(self, earlier: [FileId?]) -> Trail { Trail { ..self, files: earlier + @files } }

pub spec fn files_of(entries: [Entry]) -> [FileId?] { entries.map(entry => entry.executable()) }

// What env stops at, when it searches for `name`.
spec fn env_target(survey: Survey, folders: [Text], name: Str) -> Target? {
  last = folders.last() else return none
  if env_target(survey, folders[..folders.size - 1], name) is some(earlier) { return earlier }
  target = (try (try survey.commands.get(name)).by_folder.get(last)).target
  if ends_search(survey, target) { target } else { none }
}

// `started` has the files that this launch has started already.
pub spec fn trail(survey: Survey, folders: [Text], start: Target, started: [FileId]) -> Trail {
  decreases max(survey.headers.size - started.size, 0)

  id = start.executable() else return Trail { files: [], ending: :blocked }
  if started.has(id) or started.size >= survey.headers.size or not survey.headers.has(id) {
    return Trail { files: [], ending: :endless }
  }

  exec = execve(survey, start)
  files = files_of(exec.interpreters)
  if exec.ending is not :starts { return Trail { files, ending: exec.ending } }

  command = exec.last_line?.env_command() else return Trail { files, ending: :starts }
  if command is :script_itself { return Trail { files, ending: :endless } }
  if command is :unclear { return Trail { files, ending: :unclear_env } }
  if command is :search(name) and env_target(survey, folders, name) is none {
    return Trail { files, ending: :not_found(name) }
  }

  next = match command {
    :search(name) => env_target(survey, folders, name) else Target.missing
    :path(path) => survey.paths.get(path)?.target else Target.missing
    else => Target.missing
  }

  trail(survey, folders, next, started + [id]).after(files + [next.executable()])
}

spec fn has_line(survey: Survey, line: Shebang) -> Bool {
  any _, header in survey.headers { header == :script(line) }
}

proof fn env_keeps_its_choice(survey: Survey, folders: [Text], name: Str, count: Int) {
  require 0 <= count <= folders.size

  claim if env_target(survey, folders[..count], name) is some(target) {
    env_target(survey, folders, name) == target
  }

  if count < folders.size {
    env_keeps_its_choice(survey, folders[..folders.size - 1], name, count)
  }
}

proof fn env_chooses_among_files(survey: Survey, folders: [Text], name: Str) {
  require survey.commands.has(name)

  claim env_target(survey, folders, name)
    == first_to_end_search(survey, survey.commands[name].files_met(folders))

  if not folders.is_empty() {
    env_chooses_among_files(survey, folders[..folders.size - 1], name)
  }
}

spec fn first_to_end_search(survey: Survey, targets: [Target]) -> Target? {
  claim if result is none {
    every target in targets {
      not (has_header(survey.headers, target) and ends_search(survey, target))
    }
  }

  last = targets.last() else return none
  if first_to_end_search(survey, targets[..targets.size - 1]) is some(earlier) { return earlier }
  if has_header(survey.headers, last) and ends_search(survey, last) { last } else { none }
}

// A file starts in the same way on any two lists that offer env the same files.
pub proof fn paths_are_ignored(
  survey: Survey,
  one: [Text],
  other: [Text],
  start: Target,
  started: [FileId],
) {
  require are_alike_to_env(survey, one, other)
  decreases max(survey.headers.size - started.size, 0)

  claim trail(survey, one, start, started) == trail(survey, other, start, started)

  if start.executable() is some(id)
      and survey.headers.has(id)
      and started.size < survey.headers.size {
    command = execve(survey, start).last_line?.env_command()
    if command is some(:search(name)) {
      // On both lists env chooses from the same files, so it chooses the same one.
      env_chooses_among_files(survey, one, name)
      env_chooses_among_files(survey, other, name)
      if env_target(survey, one, name) is some(next) {
        paths_are_ignored(survey, one, other, next, started + [id])
      }
    }

    if command is some(:path(path)) {
      paths_are_ignored(survey, one, other, survey.paths[path].target, started + [id])
    }
  }
}
