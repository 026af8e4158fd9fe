// Turns the lab's wants into an order for one bench. The survey has to cover each want's command
// and path.
import ./lab { Want }
import ./ordering { Demand, meets }
import ./survey { Copies, FileId, Survey }

pub type Plan = order(List<Text>) | contradictions(List<List<Want>>)

// Searching `order` for the command finds the very file that the want's path leads to.
pub spec fn selects(survey: Survey, order: [Text], want: Want) -> Bool {
  survey.commands.get(want.command) is some(copies)
    and survey.paths.get(want.path) is some(entry)
    and entry.target is :found(id, _, _)
    and copies.winning_file(order) == id
}

pub spec fn cannot_select(survey: Survey, folders: [Text], wants: [Want]) -> Bool {
  every order: List<Text> {
    if every folder in order { folders.has(folder) } {
      any want in wants { not selects(survey, order, want) }
    }
  }
}

pub fn propose(survey: Survey, folders: [Text], wants: [Want]) -> Plan {
  claim if result is :order(order) { is_permutation(order, folders) }
  claim if result is :order(order) {
    every want in wants { selects(survey, order, want) }
  }

  // The wants are only refused if no list of the bench's folders would do, and that goes for each
  // group that's blamed too.
  claim if result is :contradictions(groups) {
    cannot_select(survey, folders, wants)
      and not groups.is_empty()
      and every group in groups { cannot_select(survey, folders, group) }
  }

  demands = wants.map(want => demand_of(survey, folders, want))
  order = ordering.arrange_preferring(folders, demands, current_winners(survey, folders)) else {
    groups = ordering.contradictions(folders, demands)
    return :contradictions(groups.map(group => group.map(at => wants[at])))
  }

  :order(order)
}

// Returns the demands that would leave every command with the copy that it has now. Those that
// speak for the most commands come first.
fn current_winners(survey: Survey, folders: [Text]) -> List<Demand> {
  var counts = Map<Demand, Int>()
  for name in survey.commands.keys().sorted() {
    copies = survey.commands[name]
    demand = demand_for(copies, folders, copies.winning_file(folders) else continue)
    if not demand.rivals.is_empty() { counts.increment(demand) }
  }

  counts.keys().sorted_by(demand => -counts[demand])
}

pub fn demand_of(survey: Survey, folders: [Text], want: Want) -> Demand {
  claim every order: List<Text> {
    if every folder in order { folders.has(folder) } {
      meets(order, result) == selects(survey, order, want)
    }
  }

  :found(id, _, _) = survey.paths[want.path].target else return Demand { holders: [], rivals: [] }
  demand_for(survey.commands[want.command], folders, id)
}

fn demand_for(copies: Copies, folders: [Text], file: FileId) -> Demand {
  claim every order: List<Text> {
    if every folder in order { folders.has(folder) } {
      meets(order, result) == (copies.winning_file(order) == file)
    }
  }

  Demand {
    holders: folders.filter(folder => copies.executable_in(folder) == file),
    rivals: folders.filter(folder => copies.executable_in(folder) is some(id) and id != file),
  }
}
