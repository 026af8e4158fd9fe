// Makes a survey of the lab's folders.
import ./disk
import ./survey { Copies, Survey }

// Surveys every command in the folders. Those in `asked` are included even if no listing has them.
pub fn survey(folders: [Text], asked: [Text]) -> Survey {
  var result = Survey {}, holders = Map<Text, List<Text>>()
  for folder in folders {
    if result.folders.has(folder) { continue }
    listing = disk.list_folder(folder)
    result.folders[folder] = listing.state
    for name in listing.names { holders.get_or_insert(name, []).push(folder) }
  }

  for name in asked { _ = holders.get_or_insert(name, []) }

  // Any command may be in a folder that can't be listed, so each is looked for there.
  unlisted = result.folders.keys().filter(folder => result.folders[folder] == :unlisted)
  for name, edit candidates in holders {
    candidates.extend(unlisted)
    result.commands[name] = look_up(name, candidates)
  }

  result
}

fn look_up(name: Str, folders: [Text]) -> Copies {
  var copies = Copies {}
  for folder in folders {
    entry = disk.entry_at(disk.join(folder, name))
    if entry.target is :missing and entry.links.is_empty() { continue }
    copies.by_folder[folder] = entry
  }

  copies
}
