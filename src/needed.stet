// Chooses the links that `pin --needed` plans.
import ./disk { PinFolder }
import ./header { Shebang }
import ./lab { Want }
import ./launch
import ./pinning { Proposal }
import ./scan
import ./survey { Copies, FileId, Lead, Survey }

// The file that's wanted for a command, and whether any want names it by an absolute path.
data Goal { file: FileId?, is_absolute: Bool }

// A wanted command with a copy that leads through a link in the folder. That copy is only there if
// the link is, and may be the wanted file or a rival. `holders` are the folders that have a copy.
data Dependent { name: Text, goal: Goal, holders: List<Text>, link_text: Text }

// `pins` has the links that the wants would need if the folder were empty.
data Draft {
  full: PinFolder,
  pins: PinFolder,
  dependents: List<Dependent>,
  proposals: List<Proposal>,
  wanted_paths: Map<Text, Text>,
}

// `full` has a link for each wanted command. Returns those without which some bench would get
// another file, or none, and those that a #! line leads through on the way to starting a winner.
pub fn links(
  today: Survey,
  proposals: [Proposal],
  wants: [Want],
  full: PinFolder,
) -> Map<Text, Text> {
  proved require every want in wants { full.links.has(want.command) }

  // Each link has the text that it would have without --needed.
  claim if succeeds {
    every name, text in result { full.links.get(name) == text }
  }

  // Today's disk won't do, since a copy may only win there through a link that's to go.
  var pins = PinFolder { ..full, links: Map() }, dependents = List<Dependent>()
  asked = scan.leads_of(wants) + scan.commands_of(today)
  bare = scan.survey(proposals.flat_map(proposal => proposal.order), asked, pins)

  absolute =
    Set.of(wants.filter(want => want.path.starts_with("/")).map(want => Text(want.command)))
  for name, want in pinning.first_wants(wants) {
    copies = bare.commands[name]
    goal = Goal { file: pinning.file_of(today, want), is_absolute: absolute.has(name) }
    link_text = full.links[name]
    if not wins_everywhere(copies, proposals, goal) { pins.links[name] = link_text }
    if copies.by_folder.any(
      (_, entry) => entry.target is :missing and full.has_link_on(entry.path)
    ) {
      dependents.push(Dependent { name, goal, holders: copies.by_folder.keys(), link_text })
    }
  }

  wanted_paths = Map.of(wants, want => (Text(want.command), want.path))
  draft = Draft { full, pins, dependents, proposals, wanted_paths }
  plain = draft.holding(Set())

  // A link only brings in a wanted file, so `bare` has each script that could win. If none of those
  // names a further link, no more surveys are needed. The first test is the cheaper one.
  lines = bare.headers.filter_map((_, header) => if header is :script(line) { line } else { none })
  if links_on(lines, full).all(name => plain.links.has(name)) { return plain.links }
  used = draft.links_used(bare)
  if used.all(name => plain.links.has(name)) { return plain.links }

  draft.holding(draft.links_to_start(used, asked)).links
}

// Returns the folder with the `held` links, and those that the wants then need.
fn Draft.holding(self, held: Set<Text>) -> PinFolder {
  claim if succeeds {
    every name, text in result.links {
      @full.links.get(name) == text
        or @pins.links.get(name) == text
        or any one in @dependents { one.name == name and one.link_text == text }
    }
  }

  var pins = copy @pins
  for name, text in @full.links {
    invariant every other, its_text in pins.links {
      @full.links.get(other) == its_text or @pins.links.get(other) == its_text
    }

    if held.has(name) { pins.links[name] = text }
  }

  settle(edit pins, @dependents.filter(one => not held.has(one.name)), @proposals)
  pins
}

// Returns the links that the winners start through. A link can change which scripts win, so this
// tries the `held` ones, and then those that the winners used, until they're the same.
fn Draft.links_to_start(self, take held: Set<Text>, asked: [Lead]) -> Set<Text> {
  folders = @proposals.flat_map(proposal => proposal.order)
  var tried = List<Set<Text>>(), is_circle = false
  loop {
    var used = @links_used(scan.survey(folders, asked, @holding(held)))

    // A link may hide the very script that needs it. To end that, none is let go any more.
    if tried.has(held) { is_circle = true }
    if is_circle { used.add_all(held) }
    if used == held { return held }
    tried.push(replace(edit held, used))
  }
}

fn Draft.links_used(self, found: Survey) -> Set<Text> {
  links_on(@proposals.flat_map(one => launch.lines_met(found, one.order, @wanted_paths)), @full)
}

// Returns the names of the links that paths on these #! lines lead through.
fn links_on(lines: [Shebang], full: PinFolder) -> Set<Text> {
  paths = Set.of(Set.of(lines).keys().flat_map(line => line.paths()))
  Set.of(paths.filter_map(path => full.link_on(path)))
}

// Judges each dependent by the other links, again and again until no link comes or goes.
fn settle(edit pins: PinFolder, dependents: [Dependent], proposals: [Proposal]) {
  claim every name, text in pins.links {
    (old pins.links).get(name) == text
      or any one in dependents { one.name == name and one.link_text == text }
  }

  var rounds_left: Size = dependents.size
  loop {
    var is_settled = true
    for one in dependents {
      had_link = pins.links.swap_remove(one.name) is not none

      // Each round settles another dependent, unless they depend on each other in a circle. To end
      // that, a link then only goes if every want is met without it, after which none comes.
      needs_link = if had_link and rounds_left == 0 {
        dependents.any(other => other.is_unmet(pins, proposals))
      } else {
        one.is_unmet(pins, proposals)
      }

      if needs_link { pins.links[one.name] = one.link_text }
      if needs_link != had_link { is_settled = false }
    }

    if is_settled { return }
    if rounds_left > 0 { rounds_left -= 1 }
  }
}

fn Dependent.is_unmet(self, pins: PinFolder, proposals: [Proposal]) -> Bool {
  not pins.links.has(@name)
    and not wins_everywhere(scan.look_up(@name, @holders, pins), proposals, @goal)
}

fn wins_everywhere(copies: Copies, proposals: [Proposal], goal: Goal) -> Bool {
  proposals.all(proposal => {
    at = copies.find_winner(proposal.order) else return false
    folder = proposal.order[at]
    if copies.executable_in(folder) != goal.file { return false }
    if folder.starts_with("/") or not goal.is_absolute { return true }

    // From another working folder, the relative entries may hold nothing.
    copies.winning_file(proposal.order.filter(other => other.starts_with("/"))) == goal.file
  })
}
