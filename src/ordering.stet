// Finds an order of folders that meets a set of demands. A wanted file may be in several folders,
// and any one of them will do, so this is more than a topological sort.

// One of the `holders` has to come before all of the `rivals`.
pub data Demand { holders: List<Text>, rivals: List<Text> }

pub spec fn meets(order: [Text], demand: Demand) -> Bool {
  any at in 0..order.size {
    demand.holders.has(order[at])
      and every earlier in 0..=at { not demand.rivals.has(order[earlier]) }
  }
}

pub spec fn meets_all(order: [Text], demands: [Demand]) -> Bool {
  every demand in demands { meets(order, demand) }
}

// No list of these folders meets the demands, even one that leaves some out.
pub spec fn is_impossible(folders: [Text], demands: [Demand]) -> Bool {
  every order: List<Text> {
    if every folder in order { folders.has(folder) } { not meets_all(order, demands) }
  }
}

// Keeps placing the earliest folder that's no rival in an unmet demand. Placing a folder can only
// free others, so no choice has to be undone.
pub fn arrange(folders: [Text], demands: [Demand]) -> List<Text>? {
  claim if result is some(order) { is_permutation(order, folders) and meets_all(order, demands) }
  claim if result is none { is_impossible(folders, demands) }

  var order = List<Text>(), waiting = copy folders
  var unmet = List.filled_by(demands.size, index => index)
  while waiting.find_where(folder => unmet.all(index => not demands[index].rivals.has(folder)))
      is some(at) {
    invariant is_permutation(order + waiting, folders)
    invariant every index in 0..demands.size { unmet.has(index) or meets(order, demands[index]) }
    invariant every index in unmet {
      every folder in order {
        not demands[index].holders.has(folder) and not demands[index].rivals.has(folder)
      }
    }

    folder = waiting.remove(at)
    unmet.retain(index => not demands[index].holders.has(folder))
    order.push(folder)
  }

  if unmet.is_empty() { return order }

  prove every other: List<Text> {
    if every folder in other { folders.has(folder) } { not meets_all(other, demands) }
  } by {
    deadlock_is_final(other, demands, unmet)
  }

  none
}

// Like `arrange`, but also meets each preference that can be met along with the earlier ones.
pub fn arrange_preferring(
  folders: [Text],
  demands: [Demand],
  preferences: [Demand],
) -> List<Text>? {
  claim if result is some(order) { is_permutation(order, folders) and meets_all(order, demands) }
  claim if result is none { is_impossible(folders, demands) }

  var order = try arrange(folders, demands), accepted = copy demands
  for preference in preferences {
    invariant accepted.size >= demands.size and accepted[..demands.size] == demands

    accepted.push(preference)
    if is_met(order, preference) { continue }
    if arrange(folders, accepted) is some(better) { order = better } else { _ = accepted.pop() }
  }

  order
}

// If `folder` has gone ahead of some of the `earlier` folders to meet a demand, gives its place to
// `twin`, and puts it back behind them. Returns none if it hasn't, or if `twin` wouldn't do.
//
// Say that a bench's list is /old:.:/misc:/new, where . is /new, and /new has to come before /old.
// `arrange` gives .:/old:/misc:/new, which only works from /new. With `.` as the folder and /new as
// its twin, this makes that /new:/old:.:/misc.
pub fn move_instead(
  order: [Text],
  demands: [Demand],
  folder: Str,
  twin: Str,
  earlier: [Text],
) -> List<Text>? {
  claim if result is some(moved) {
    is_permutation(moved, order) and every demand in demands {
      if meets(order, demand) { meets(moved, demand) }
    }
  }

  at = try order.find_where(other => other == folder)
  last_passed = try order.find_last_where(other => earlier.has(other))
  if last_passed <= at { return none }

  var ahead = copy order[..at], passed = copy order[at + 1..=last_passed]
  var behind = copy order[last_passed + 1..]
  prove order == ahead + [Text(folder)] + passed + behind
  if not demands.any(demand => needs_to_pass(demand, ahead, folder, passed)) { return none }

  has_twin =
    take_out(edit ahead, twin) or take_out(edit passed, twin) or take_out(edit behind, twin)
  if not has_twin { return none }

  moved = ahead + [Text(twin)] + passed + [Text(folder)] + behind
  loses_a_demand = demands.any(demand => not is_met(moved, demand) and is_met(order, demand))
  if loses_a_demand { none } else { moved }
}

// Whether it's `folder` that meets the demand, and it does so by coming before one of `passed`.
fn needs_to_pass(demand: Demand, ahead: [Text], folder: Str, passed: [Text]) -> Bool {
  demand.holders.has(folder)
    and ahead.all(other => not demand.holders.has(other) and not demand.rivals.has(other))
    and passed.any(other => demand.rivals.has(other))
}

// Returns whether the folder was there.
fn take_out(edit folders: List<Text>, folder: Str) -> Bool {
  claim if result {
    is_permutation(folders + [Text(folder)], old folders)
  } else {
    folders == old folders
  }

  at = folders.find_where(other => other == folder) else return false
  _ = folders.remove(at)
  true
}

fn is_met(order: [Text], demand: Demand) -> Bool {
  claim result == meets(order, demand)

  first_rival = order.find_where(folder => demand.rivals.has(folder)) else order.size
  order[..first_rival].any(folder => demand.holders.has(folder))
}

pub fn pick(demands: [Demand], positions: [Int]) -> List<Demand> {
  proved require are_positions(demands, positions)

  positions.map(at => demands[at])
}

pub spec fn are_positions(demands: [Demand], positions: [Int]) -> Bool {
  every at in positions { 0 <= at < demands.size }
}

// Some order of the folders meets the demands at all of these positions, except perhaps `spared`.
pub spec fn can_meet(folders: [Text], demands: [Demand], positions: [Int], spared: Int?) -> Bool {
  any order: List<Text> {
    is_permutation(order, folders) and every at in positions {
      at == spared or (0 <= at < demands.size and meets(order, demands[at]))
    }
  }
}

// Some order of the folders meets every demand that's in none of the groups.
pub spec fn can_meet_rest(folders: [Text], demands: [Demand], groups: [List<Int>]) -> Bool {
  any order: List<Text> {
    is_permutation(order, folders) and every at in 0..demands.size {
      meets(order, demands[at]) or any group in groups { group.has(at) }
    }
  }
}

// No list of the folders meets the demands at all of these positions.
pub spec fn clash(folders: [Text], demands: [Demand], positions: [Int]) -> Bool {
  are_positions(demands, positions) and every order: List<Text> {
    if every folder in order { folders.has(folder) } {
      any at in positions { not meets(order, demands[at]) }
    }
  }
}

// The demands clash, and wouldn't without any one of them.
pub spec fn is_contradiction(folders: [Text], demands: [Demand], group: [Int]) -> Bool {
  clash(folders, demands, group)
    and group.all_distinct(at => at)
    and every spared in group { can_meet(folders, demands, group, spared) }
}

// Returns groups of demands that can't be met together, as positions in `demands`.
pub fn contradictions(folders: [Text], demands: [Demand]) -> List<List<Int>> {
  claim terminates
  claim every group in result { is_contradiction(folders, demands, group) }
  claim if is_impossible(folders, demands) { not result.is_empty() }

  // No two groups share a demand, and those that are in no group can all be met.
  claim every later in 0..result.size {
    every earlier in 0..later {
      every at in result[later] { not result[earlier].has(at) }
    }
  }

  claim can_meet_rest(folders, demands, result)

  var groups = List<List<Int>>(), rest = List.filled_by(demands.size, at => at)
  while not can_arrange(folders, demands, rest) {
    invariant every at in 0..demands.size {
      rest.has(at) != any group in groups { group.has(at) }
    }

    decreases rest.size

    group = narrow(folders, demands, rest)
    rest.retain(at => not group.has(at))
    groups.push(group)
  }

  groups
}

fn can_arrange(folders: [Text], demands: [Demand], positions: [Int]) -> Bool {
  proved require are_positions(demands, positions)
  claim if result {
    can_meet(folders, demands, positions, none)
  } else {
    clash(folders, demands, positions)
  }

  arrange(folders, pick(demands, positions)) is not none
}

// Given `suspects` that can't all be met, returns a part of them that can't be either, but could
// without any one of its demands. Each round bisects for the first suspect that tips the balance,
// which has to be in the group, and drops the suspects after it.
fn narrow(folders: [Text], demands: [Demand], take suspects: List<Int>) -> List<Int> {
  proved require clash(folders, demands, suspects) and suspects.all_distinct(at => at)
  claim terminates
  claim is_contradiction(folders, demands, result)
  claim not result.is_empty() and every at in result { (old suspects).has(at) }

  var group = List<Int>()
  while can_arrange(folders, demands, group) {
    // The group and the remaining suspects still can't all be met.
    invariant clash(folders, demands, suspects + group)
    invariant (suspects + group).all_distinct(at => at)
    invariant every at in suspects + group { (old suspects).has(at) }
    invariant every spared in group { can_meet(folders, demands, suspects + group, spared) }
    decreases suspects.size

    var possible = 0, impossible = suspects.size
    while impossible - possible > 1 {
      // The suspect that tips the balance is between these two.
      invariant can_meet(folders, demands, suspects[..possible] + group, none)
        and clash(folders, demands, suspects[..impossible] + group)

      middle = (possible + impossible) / 2
      if can_arrange(folders, demands, suspects[..middle] + group[..]) {
        possible = middle
      } else {
        impossible = middle
      }
    }

    group.insert(0, suspects[possible])
    suspects.truncate(possible)
  }

  group
}

// If every holder for some demands is also a rival in one of them, the first of those holders to
// appear breaks that one.
proof fn deadlock_is_final(order: [Text], demands: [Demand], stuck: [Int]) {
  require stuck.size > 0, every index in stuck { 0 <= index < demands.size }
  require every folder in order {
    if stuck.any(index => demands[index].holders.has(folder)) {
      stuck.any(index => demands[index].rivals.has(folder))
    }
  }

  claim not meets_all(order, demands)

  if order.find_where(folder => stuck.any(index => demands[index].holders.has(folder)))
      is some(at) {
    if stuck.first_where(index => demands[index].rivals.has(order[at])) is some(broken) {
      prove not meets(order, demands[broken])
    }
  } else {
    prove not meets(order, demands[stuck[0]])
  }
}
