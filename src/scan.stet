// Makes a survey of the lab's folders.
import ./disk { PinFolder }
import ./header { Header }
import ./lab { Want }
import ./survey {
  Copies, Entry, FileId, FolderState, Lead, Survey, covers, has_header, has_headers,
  has_interpreters, have_same_commands,
}

pub fn leads_of(wants: [Want]) -> List<Lead> {
  claim every want in wants {
    result.has(:command(want.command)) and result.has(:path(want.path))
  }

  wants.flat_map(want => [Lead.command(want.command), :path(want.path)])
}

// Surveys every command in the folders, all that's in `asked`, and the interpreters of them all.
// With `pins`, the survey is of the disk as it will be once that folder is made.
pub fn survey(folders: [Text], asked: [Lead], pins: PinFolder? = none) -> Survey {
  claim if succeeds {
    every lead in asked { covers(result.commands, result.paths, lead) }
  }

  var states = Map<Text, FolderState>(), folder_ids = Map<Text, FileId>()
  var holders = Map<Text, List<Text>>()
  for folder in folders {
    if states.has(folder) { continue }
    listing = disk.list_folder(folder, pins)
    states[folder] = listing.state
    if listing.id is some(id) { folder_ids[folder] = id }
    for name in listing.names { holders.get_or_insert(name, []).push(folder) }
  }

  // Any command may be in a folder that can't be listed, and env's search for any command ends at a
  // loop of links. So each is looked for in both.
  searched_blind = states.keys().filter(folder => states[folder] is :unlisted | :unresolvable)
  var commands = Map<Text, Copies>(), paths = Map<Text, Entry>(), headers = Map<FileId, Header>()
  var leads = holders.map((name, _) => Lead.command(name))
  leads.extend(asked)
  while leads.pop() is some(lead) {
    invariant has_headers(commands, paths, headers)
    invariant every other in asked { covers(commands, paths, other) or leads.has(other) }
    invariant every _, header in headers {
      every other in named_by(header) { covers(commands, paths, other) or leads.has(other) }
    }

    match lead {
      :command(name) => if not commands.has(name) {
        var candidates = holders.swap_remove(name) else []
        candidates.extend(searched_blind)
        copies = look_up(name, candidates, pins)
        leads.append(add_headers(edit headers, copies.by_folder.values(), pins))
        commands[name] = copies
      }
      :path(path) => if not paths.has(path) {
        entry = disk.entry_at(path, pins)
        leads.append(add_headers(edit headers, [entry], pins))
        paths[path] = entry
      }
    }
  }

  Survey(states, folder_ids, commands, paths, headers)
}

// `today` is a survey of `folders`. Returns one like it, and one of `proposed` once `pins` is made.
// Each is asked about the commands that the other finds, which a folder may have without a listing.
pub fn before_and_after(
  take today: Survey,
  folders: [Text],
  asked: [Lead],
  proposed: [Text],
  pins: PinFolder,
) -> (Survey, Survey) {
  proved require every lead in asked { covers(today.commands, today.paths, lead) }
  claim if succeeds {
    have_same_commands(result.0, result.1)
      and every lead in asked { covers(result.0.commands, result.0.paths, lead) }
  }

  loop {
    after = survey(proposed, commands_of(today), pins)
    if after.commands.all((name, _) => today.commands.has(name)) { return (today, after) }
    today = survey(folders, asked + commands_of(after))
  }
}

pub fn commands_of(found: Survey) -> List<Lead> {
  claim every name, _ in found.commands { result.has(:command(name)) }

  found.commands.keys().map(name => Lead.command(name))
}

pub fn look_up(name: Str, folders: [Text], pins: PinFolder?) -> Copies {
  var copies = Copies {}
  for folder in folders {
    entry = disk.entry_at(disk.join(folder, name), pins)
    if entry.target is :missing and entry.links.is_empty() { continue }
    copies.by_folder[folder] = entry
  }

  copies
}

// Reads each file once, however many paths lead to it, and returns what the first lines name.
fn add_headers(
  edit headers: Map<FileId, Header>,
  entries: [Entry],
  pins: PinFolder?,
) -> List<Lead> {
  claim if succeeds {
    every entry in entries { has_header(headers, entry.target) }
      and every id, _ in old headers { headers.has(id) }
      and every id, header in headers {
        (old headers).get(id) == header or every lead in named_by(header) { result.has(lead) }
      }
  }

  var leads = List<Lead>()
  for entry in entries {
    id = entry.executable() else continue
    if headers.has(id) { continue }
    header = disk.read_header(entry.path, pins)
    leads.append(named_by(header))
    headers[id] = header
  }

  leads
}

fn named_by(header: Header) -> List<Lead> {
  if header is :program(some(loader)) { return [:path(loader)] }
  :script(shebang) = header else return []
  match shebang.env_command() {
    some(:search(name)) => [:path(shebang.interpreter), :command(name)]
    some(:path(path)) => [:path(shebang.interpreter), :path(path)]
    some(:script_itself | :unclear) | none => [:path(shebang.interpreter)]
  }
}
