// Chooses the links that `pin --needed` plans.
import ./disk { PinFolder }
import ./lab { Want }
import ./pinning { Proposal }
import ./scan
import ./survey { Copies, FileId, Survey }

// The file that's wanted for a command, and whether any want names it by an absolute path.
data Goal { file: FileId?, is_absolute: Bool }

// A wanted command with a copy that leads through a link in the folder. That copy is only there if
// the link is, and may be the wanted file or a rival. `holders` are the folders that have a copy.
data Dependent { name: Text, goal: Goal, holders: List<Text>, link_text: Text }

// `full` has a link for each wanted command. Returns those without which some bench would get
// another file, or none.
pub fn links(
  today: Survey,
  proposals: [Proposal],
  wants: [Want],
  full: PinFolder,
) -> Map<Text, Text> {
  proved require every want in wants { full.links.has(want.command) }

  // Each link has the text that it would have without --needed.
  claim if succeeds {
    every name, text in result { full.links.get(name) == text }
  }

  // Today's disk won't do, since a copy may only win there through a link that's to go.
  var pins = PinFolder { ..full, links: Map() }, dependents = List<Dependent>()
  bare = scan.survey(proposals.flat_map(proposal => proposal.order), scan.leads_of(wants), pins)

  absolute =
    Set.of(wants.filter(want => want.path.starts_with("/")).map(want => Text(want.command)))
  for name, want in pinning.first_wants(wants) {
    copies = bare.commands[name]
    goal = Goal { file: pinning.file_of(today, want), is_absolute: absolute.has(name) }
    link_text = full.links[name]
    if not wins_everywhere(copies, proposals, goal) { pins.links[name] = link_text }
    if copies.by_folder.any(
      (_, entry) => entry.target is :missing and full.has_link_on(entry.path)
    ) {
      dependents.push(Dependent { name, goal, holders: copies.by_folder.keys(), link_text })
    }
  }

  settle(edit pins, dependents, proposals)
  pins.links
}

// Judges each dependent by the other links, again and again until no link comes or goes.
fn settle(edit pins: PinFolder, dependents: [Dependent], proposals: [Proposal]) {
  claim every name, text in pins.links {
    (old pins.links).get(name) == text
      or any one in dependents { one.name == name and one.link_text == text }
  }

  var rounds_left: Size = dependents.size
  loop {
    var is_settled = true
    for one in dependents {
      had_link = pins.links.swap_remove(one.name) is not none

      // Each round settles another dependent, unless they depend on each other in a circle. To end
      // that, a link then only goes if every want is met without it, after which none comes.
      needs_link = if had_link and rounds_left == 0 {
        dependents.any(other => other.is_unmet(pins, proposals))
      } else {
        one.is_unmet(pins, proposals)
      }

      if needs_link { pins.links[one.name] = one.link_text }
      if needs_link != had_link { is_settled = false }
    }

    if is_settled { return }
    if rounds_left > 0 { rounds_left -= 1 }
  }
}

fn Dependent.is_unmet(self, pins: PinFolder, proposals: [Proposal]) -> Bool {
  not pins.links.has(@name)
    and not wins_everywhere(scan.look_up(@name, @holders, pins), proposals, @goal)
}

fn wins_everywhere(copies: Copies, proposals: [Proposal], goal: Goal) -> Bool {
  proposals.all(proposal => {
    at = copies.find_winner(proposal.order) else return false
    folder = proposal.order[at]
    if copies.executable_in(folder) != goal.file { return false }
    if folder.starts_with("/") or not goal.is_absolute { return true }

    // From another working folder, the relative entries may hold nothing.
    copies.winning_file(proposal.order.filter(other => other.starts_with("/"))) == goal.file
  })
}
