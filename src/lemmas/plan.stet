// What's proved of the demands carries over to the wants that they stand for.
part of plan

proof fn same_contradiction(
  survey: Survey,
  folders: [Text],
  wants: [Want],
  demands: [Demand],
  positions: [Int],
) {
  require demands.size == wants.size
  require every at in 0..wants.size { stands_for(survey, folders, demands[at], wants[at]) }
  require ordering.is_contradiction(folders, demands, positions)

  claim is_contradiction(survey, folders, wants, positions.map(at => wants[at]))

  group = positions.map(at => wants[at])
  prove cannot_select(survey, folders, group)
  prove every spared in 0..group.size { can_select(survey, folders, group.without(spared)) } by {
    prove every order: List<Text> {
      if is_permutation(order, folders)
          and every at in positions { at == positions[spared] or meets(order, demands[at]) } {
        every want in group.without(spared) { selects(survey, order, want) }
      }
    } by {
      prove every folder in order { folders.has(folder) }
    }
  }
}

proof fn same_rest(
  survey: Survey,
  folders: [Text],
  wants: [Want],
  demands: [Demand],
  groups: [List<Int>],
  blamed: [List<Want>],
) {
  require demands.size == wants.size, blamed.size == groups.size
  require every at in 0..wants.size { stands_for(survey, folders, demands[at], wants[at]) }
  require every number, group in groups {
    ordering.are_positions(demands, group) and blamed[number] == group.map(at => wants[at])
  }

  require ordering.can_meet_rest(folders, demands, groups)

  claim can_select_rest(survey, folders, wants, blamed)
}
