// Makes a survey of the lab's folders.
import ./disk
import ./lab { Want }
import ./survey { Copies, Entry, Survey }

// Something that the survey has to cover.
pub type Lead = command(Text) | path(Text)

pub fn leads_of(wants: [Want]) -> List<Lead> {
  wants.flat_map(want => [Lead.command(want.command), :path(want.path)])
}

// Surveys every command in the folders, all that's in `asked`, and the interpreters of them all.
pub fn survey(folders: [Text], asked: [Lead]) -> Survey {
  var result = Survey {}, holders = Map<Text, List<Text>>()
  for folder in folders {
    if result.folders.has(folder) { continue }
    listing = disk.list_folder(folder)
    result.folders[folder] = listing.state
    for name in listing.names { holders.get_or_insert(name, []).push(folder) }
  }

  // Any command may be in a folder that can't be listed, so each is looked for there.
  unlisted = result.folders.keys().filter(folder => result.folders[folder] == :unlisted)
  var leads = holders.map((name, _) => Lead.command(name))
  leads.extend(asked)
  while leads.pop() is some(lead) {
    match lead {
      :command(name) => if not result.commands.has(name) {
        var candidates = holders.swap_remove(name) else []
        candidates.extend(unlisted)
        copies = look_up(name, candidates)
        for _, entry in copies.by_folder { leads.append(add_header(edit result, entry)) }
        result.commands[name] = copies
      }
      :path(path) => if not result.paths.has(path) {
        entry = disk.entry_at(path)
        leads.append(add_header(edit result, entry))
        result.paths[path] = entry
      }
    }
  }

  result
}

fn look_up(name: Str, folders: [Text]) -> Copies {
  var copies = Copies {}
  for folder in folders {
    entry = disk.entry_at(disk.join(folder, name))
    if entry.target is :missing and entry.links.is_empty() { continue }
    copies.by_folder[folder] = entry
  }

  copies
}

// Reads each file once, however many paths lead to it, and returns what its first line names.
fn add_header(edit found: Survey, entry: Entry) -> List<Lead> {
  id = entry.executable() else return []
  if found.headers.has(id) { return [] }
  found.headers[id] = disk.read_header(entry.path)

  :script(shebang) = found.headers[id] else return []
  match shebang.env_command() {
    some(:search(name)) => [:path(shebang.interpreter), :command(name)]
    some(:path(path)) => [:path(shebang.interpreter), :path(path)]
    some(:script_itself | :unclear) | none => [:path(shebang.interpreter)]
  }
}
