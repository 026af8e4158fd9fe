// Turns the lab's wants into an order for one bench.
part lemmas/plan

import ./lab { Want }
import ./launch
import ./ordering { Demand, meets }
import ./pathname { is_absolute }
import ./survey { Copies, FileId, Survey }

pub type Plan = order(List<Text>) | contradictions(List<List<Want>>)

pub spec fn is_surveyed(survey: Survey, want: Want) -> Bool {
  survey.commands.has(want.command) and survey.paths.has(want.path)
}

// Searching `order` for the command finds the very file that the want's path leads to.
pub spec fn selects(survey: Survey, order: [Text], want: Want) -> Bool {
  survey.commands.get(want.command) is some(copies)
    and survey.paths.get(want.path) is some(entry)
    and entry.target is :found(id, _, _)
    and copies.winning_file(order) == id
}

pub spec fn cannot_select(survey: Survey, folders: [Text], wants: [Want]) -> Bool {
  every order: List<Text> {
    if every folder in order { folders.has(folder) } {
      any want in wants { not selects(survey, order, want) }
    }
  }
}

pub spec fn can_select(survey: Survey, folders: [Text], wants: [Want]) -> Bool {
  any order: List<Text> {
    is_permutation(order, folders) and every want in wants { selects(survey, order, want) }
  }
}

pub spec fn can_select_rest(
  survey: Survey,
  folders: [Text],
  wants: [Want],
  groups: [List<Want>],
) -> Bool {
  any order: List<Text> {
    is_permutation(order, folders) and every want in wants {
      selects(survey, order, want) or any group in groups { group.has(want) }
    }
  }
}

// The group is a part of the wants that can't be met, but could be without any one of them.
pub spec fn is_contradiction(
  survey: Survey,
  folders: [Text],
  wants: [Want],
  group: [Want],
) -> Bool {
  opaque

  cannot_select(survey, folders, group) and every at in 0..group.size {
    wants.has(group[at]) and can_select(survey, folders, group.without(at))
  }
}

pub fn propose(survey: Survey, folders: [Text], wants: [Want]) -> Plan {
  proved require every want in wants { is_surveyed(survey, want) }
  claim if result is :order(order) { is_permutation(order, folders) }
  claim if result is :order(order) {
    every want in wants { selects(survey, order, want) }
  }

  // The wants are only refused if no list of the bench's folders would do.
  claim if result is :contradictions(groups) {
    cannot_select(survey, folders, wants)
      and not groups.is_empty()
      and every group in groups { is_contradiction(survey, folders, wants, group) }
  }

  // The wants that aren't blamed can all be met.
  claim if result is :contradictions(groups) { can_select_rest(survey, folders, wants, groups) }

  demands = wants.map(want => demand_of(survey, folders, want))
  preferences = current_winners(survey, folders) + current_interpreters(survey, folders)
  order = ordering.arrange_preferring(folders, demands, preferences) else {
    groups = ordering.contradictions(folders, demands)
    prove every group in groups {
      is_contradiction(survey, folders, wants, group.map(at => wants[at]))
    } by {
      same_contradiction(survey, folders, wants, demands, group)
    }

    blamed = groups.map(group => group.map(at => wants[at]))
    proof same_rest(survey, folders, wants, demands, groups, blamed)
    return :contradictions(blamed)
  }

  :order(with_absolute_moves(survey, folders, order, demands + preferences))
}

// Where `order` has to move a relative entry forward, moves an absolute entry for that folder
// instead, since the list is to be used from other working folders too.
fn with_absolute_moves(
  survey: Survey,
  folders: [Text],
  take order: List<Text>,
  demands: [Demand],
) -> List<Text> {
  claim is_permutation(result, old order)
  claim every demand in demands {
    if meets(old order, demand) { meets(result, demand) }
  }

  for at, folder in folders {
    if is_absolute(folder) { continue }
    id = survey.folder_ids.get(folder) else continue
    twin = folders.first_where(other => is_absolute(other) and survey.folder_ids.get(other) == id)
      else continue
    if ordering.move_instead(order, demands, folder, twin, folders[..at]) is some(better) {
      order = better
    }
  }

  order
}

// Returns the demands that would leave every command with the copy that it has now. Those that
// speak for the most commands come first.
fn current_winners(survey: Survey, folders: [Text]) -> List<Demand> {
  var counts = Map<Demand, Int>()
  for name in survey.commands.keys().sorted() {
    copies = survey.commands[name]
    demand = demand_for(copies, folders, copies.winning_file(folders) else continue)
    if not demand.rivals.is_empty() { counts.increment(demand) }
  }

  var ranked = counts.entry_list()
  ranked.sort_with((one, other) => one.value > other.value)
  ranked.map(entry => entry.key)
}

// Returns the demands that would leave env finding the interpreters that it finds now. Keeping the
// shell's winners isn't enough for that, since env passes over some and stops at a loop of links.
fn current_interpreters(survey: Survey, folders: [Text]) -> List<Demand> {
  var sought = Set<Text>(), demands = List<Demand>()
  for _, header in survey.headers {
    if header is :script(line) and line.env_command() is some(:search(name)) { sought.add(name) }
  }

  for name in survey.commands.keys().filter(name => sought.has(name)).sorted() {
    file = launch.execvp_choice(survey, folders, name)?.executable() else continue
    var demand = Demand { holders: [], rivals: [] }
    for folder in folders {
      stop = launch.execvp_choice(survey, [folder], name) else continue
      if stop.executable() == file {
        demand.holders.push(folder)
      } else {
        demand.rivals.push(folder)
      }
    }

    demands.push(demand)
  }

  demands
}

// The demand asks of an order just what the want does.
pub spec fn stands_for(survey: Survey, folders: [Text], demand: Demand, want: Want) -> Bool {
  every order: List<Text> {
    if every folder in order { folders.has(folder) } {
      meets(order, demand) == selects(survey, order, want)
    }
  }
}

pub fn demand_of(survey: Survey, folders: [Text], want: Want) -> Demand {
  proved require is_surveyed(survey, want)
  claim stands_for(survey, folders, result, want)

  :found(id, _, _) = survey.paths[want.path].target else return Demand { holders: [], rivals: [] }
  demand_for(survey.commands[want.command], folders, id)
}

fn demand_for(copies: Copies, folders: [Text], file: FileId) -> Demand {
  claim every order: List<Text> {
    if every folder in order { folders.has(folder) } {
      meets(order, result) == (copies.winning_file(order) == file)
    }
  }

  Demand {
    holders: folders.filter(folder => copies.executable_in(folder) == file),
    rivals: folders.filter(folder => copies.executable_in(folder) is some(id) and id != file),
  }
}
