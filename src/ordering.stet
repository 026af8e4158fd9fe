// Finds an order of folders that meets a set of demands. A wanted file may be in several folders,
// and any one of them will do, so this is more than a topological sort.

// One of the `holders` has to come before all of the `rivals`.
pub data Demand { holders: List<Text>, rivals: List<Text> }

pub spec fn meets(order: [Text], demand: Demand) -> Bool {
  any at in 0..order.size {
    demand.holders.has(order[at])
      and every earlier in 0..=at { not demand.rivals.has(order[earlier]) }
  }
}

pub spec fn meets_all(order: [Text], demands: [Demand]) -> Bool {
  every demand in demands { meets(order, demand) }
}

// No list of these folders meets the demands, even one that leaves some out.
pub spec fn is_impossible(folders: [Text], demands: [Demand]) -> Bool {
  every order: List<Text> {
    if every folder in order { folders.has(folder) } { not meets_all(order, demands) }
  }
}

// Keeps placing the earliest folder that's no rival in an unmet demand. Placing a folder can only
// free others, so no choice has to be undone.
pub fn arrange(folders: [Text], demands: [Demand]) -> List<Text>? {
  claim if result is some(order) { is_permutation(order, folders) and meets_all(order, demands) }
  claim if result is none { is_impossible(folders, demands) }

  var order = List<Text>(), waiting = copy folders
  var unmet = List.filled_by(demands.size, index => index)
  while waiting.find_where(folder => unmet.all(index => not demands[index].rivals.has(folder)))
      is some(at) {
    invariant is_permutation(order + waiting, folders)
    invariant every index in 0..demands.size { unmet.has(index) or meets(order, demands[index]) }
    invariant every index in unmet {
      every folder in order {
        not demands[index].holders.has(folder) and not demands[index].rivals.has(folder)
      }
    }

    folder = waiting.remove(at)
    unmet.retain(index => not demands[index].holders.has(folder))
    order.push(folder)
  }

  if unmet.is_empty() { return order }

  prove every other: List<Text> {
    if every folder in other { folders.has(folder) } { not meets_all(other, demands) }
  } by {
    deadlock_is_final(other, demands, unmet)
  }

  none
}

// Like `arrange`, but also meets each preference that can be met along with the earlier ones.
pub fn arrange_preferring(
  folders: [Text],
  demands: [Demand],
  preferences: [Demand],
) -> List<Text>? {
  claim if result is some(order) { is_permutation(order, folders) and meets_all(order, demands) }
  claim if result is none { is_impossible(folders, demands) }

  var order = try arrange(folders, demands), accepted = copy demands
  for preference in preferences {
    invariant accepted.size >= demands.size and accepted[..demands.size] == demands

    accepted.push(preference)
    if is_met(order, preference) { continue }
    if arrange(folders, accepted) is some(better) { order = better } else { _ = accepted.pop() }
  }

  order
}

fn is_met(order: [Text], demand: Demand) -> Bool {
  claim result == meets(order, demand)

  first_rival = order.find_where(folder => demand.rivals.has(folder)) else order.size
  order[..first_rival].any(folder => demand.holders.has(folder))
}

pub fn pick(demands: [Demand], positions: [Int]) -> List<Demand> {
  positions.map(at => demands[at])
}

// Returns groups of demands that can't be met together, as positions in `demands`. No two groups
// share a demand, and those that are in no group can all be met.
pub fn contradictions(folders: [Text], demands: [Demand]) -> List<List<Int>> {
  claim every group in result { is_impossible(folders, pick(demands, group)) }
  claim if is_impossible(folders, demands) { not result.is_empty() }

  var groups = List<List<Int>>(), rest = List.filled_by(demands.size, at => at)
  while arrange(folders, pick(demands, rest)) is none {
    invariant not groups.is_empty() or rest == range_list(0, demands.size)

    group = narrow(folders, demands, rest)
    rest.retain(at => not group.has(at))
    groups.push(group)
  }

  groups
}

// Given `suspects` that can't all be met, returns a part of them that can't be either, but could
// without any one of its demands. Each round bisects for the first suspect that tips the balance,
// which has to be in the group, and drops the suspects after it.
fn narrow(folders: [Text], demands: [Demand], take suspects: List<Int>) -> List<Int> {
  claim is_impossible(folders, pick(demands, result))

  var group = List<Int>()
  while arrange(folders, pick(demands, group)) is not none {
    var possible = 0, impossible = suspects.size
    while impossible - possible > 1 {
      middle = (possible + impossible) / 2
      if arrange(folders, pick(demands, group) + pick(demands, suspects[..middle])) is none {
        impossible = middle
      } else {
        possible = middle
      }
    }

    group.insert(0, suspects[possible])
    suspects.truncate(possible)
  }

  group
}

// If every holder for some demands is also a rival in one of them, the first of those holders to
// appear breaks that one.
proof fn deadlock_is_final(order: [Text], demands: [Demand], stuck: [Int]) {
  require stuck.size > 0, every index in stuck { 0 <= index < demands.size }
  require every folder in order {
    if stuck.any(index => demands[index].holders.has(folder)) {
      stuck.any(index => demands[index].rivals.has(folder))
    }
  }

  claim not meets_all(order, demands)

  if order.find_where(folder => stuck.any(index => demands[index].holders.has(folder)))
      is some(at) {
    if stuck.first_where(index => demands[index].rivals.has(order[at])) is some(broken) {
      prove not meets(order, demands[broken])
    }
  } else {
    prove not meets(order, demands[stuck[0]])
  }
}
