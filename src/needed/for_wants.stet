// Finds the links without which some bench wouldn't get a wanted copy.
part of needed

// What the wants come to if the folder has no links.
data Baseline { unmet: Set<Text> = Set(), dependents: List<Dependent> = [] }

// A wanted command with a copy that leads through a link in the folder. That copy is only there if
// the link is, and may be the wanted file or a rival. `holders` are the folders that have a copy.
data Dependent { name: Text, holders: List<Text> }

spec fn Question.has_goals_for(self, dependents: [Dependent]) -> Bool {
  every one in dependents { @goals.has(one.name) }
}

fn Question.baseline(self, with_no_links: Survey) -> Baseline {
  proved require every name, _ in @goals { with_no_links.commands.has(name) }
  claim if succeeds { @has_goals_for(result.dependents) }

  var baseline = Baseline {}
  for name, goal in @goals {
    copies = with_no_links.commands[name]
    if not goal.is_met_on_all(@search_lists, copies) { baseline.unmet.add(name) }
    if copies.by_folder.any(
      (_, entry) => entry.target is :missing and @offered.has_link_on(entry.path)
    ) {
      baseline.dependents.push(Dependent { name, holders: copies.by_folder.keys() })
    }
  }

  baseline
}

// Returns the links `for_scripts`, and those that the wants need beside them. Other links make no
// difference to a command that's no dependent, so the baseline decides for it.
fn Question.links_for_wants(self, baseline: Baseline, for_scripts: Set<Text>) -> Set<Text> {
  proved require @has_goals_for(baseline.dependents)

  var folder = @folder_with(baseline.unmet.union(for_scripts))
  undecided = baseline.dependents.filter(one => not for_scripts.has(one.name))

  // Each round settles another dependent, unless they depend on each other in a circle.
  var rounds = 0
  loop {
    is_circle = rounds >= undecided.size
    has_changed = @judge_each(undecided, edit folder, is_circle)
    if not has_changed { return Set.of(folder.links.keys()) }
    if not is_circle { rounds += 1 }
  }
}

// Gives each dependent a link, or takes it away, going by the other links. Returns whether any came
// or went. In a circle, a link only goes if every want is met without it, after which none comes.
fn Question.judge_each(
  self,
  dependents: [Dependent],
  edit folder: PinFolder,
  is_circle: Bool,
) -> Bool {
  proved require @has_goals_for(dependents)

  var has_changed = false
  for one in dependents {
    had_link = folder.links.swap_remove(one.name) is not none
    needs_link = if is_circle and had_link {
      dependents.any(other => @is_unmet(other, folder))
    } else {
      @is_unmet(one, folder)
    }

    if needs_link { folder.links[one.name] = @offered.links[one.name] }
    if needs_link != had_link { has_changed = true }
  }

  has_changed
}

fn Question.is_unmet(self, one: Dependent, folder: PinFolder) -> Bool {
  proved require @goals.has(one.name)

  if folder.links.has(one.name) { return false }
  not @goals[one.name].is_met_on_all(@search_lists, scan.look_up(one.name, one.holders, folder))
}

fn Goal.is_met_on_all(self, search_lists: [List<Text>], copies: Copies) -> Bool {
  search_lists.all(folders => {
    at = copies.find_winner(folders) else return false
    folder = folders[at]
    if copies.executable_in(folder) != @file { return false }
    if is_absolute(folder) or not @has_absolute_path { return true }

    // From another working folder, the relative entries may hold nothing.
    copies.winning_file(folders.filter(other => is_absolute(other))) == @file
  })
}
