// Finds the links that #! lines lead through, on the way to starting a winner.
part of needed

// Returns the links that the winners start through if the folder is empty, or none if `for_wants`
// has them all. A link only brings in a wanted file, so this survey has each script that could win.
fn Question.first_guess_for_scripts(
  self,
  with_no_links: Survey,
  for_wants: Set<Text>,
) -> Set<Text>? {
  // It's cheaper to look at every script than to work out which of them are started.
  headers = with_no_links.headers
  lines = headers.filter_map((_, header) => if header is :script(line) { line } else { none })
  if for_wants.has_all(@links_on(lines)) { return none }

  used = @links_used(with_no_links)
  if for_wants.has_all(used) { none } else { used }
}

// Returns the links that the winners start through. A link can change which scripts win, so each
// round tries a guess, and the links that the winners then use are the next one.
fn Question.links_for_scripts(self, baseline: Baseline, take guess: Set<Text>) -> Set<Text> {
  proved require @has_goals_for(baseline.dependents)

  // A guess comes round again if a link hides the very script that needs it.
  var tried = List<Set<Text>>(), is_circle = false
  loop {
    is_circle = is_circle or tried.has(guess)
    var next = @links_used(@survey_with(@links_for_wants(baseline, guess)))
    if is_circle { next.add_all(guess) }
    if next == guess { return guess }
    tried.push(replace(edit guess, next))
  }
}

fn Question.links_used(self, found: Survey) -> Set<Text> {
  @links_on(@search_lists.flat_map(folders => {
    launch.lines_met(found, folders, @winners(found, folders))
  }))
}

// A wanted file counts as its command's winner, since it will be, with a link or without.
fn Question.winners(self, found: Survey, folders: [Text]) -> List<Target> {
  claim every target in result { survey.has_header(found.headers, target) }

  found.commands.filter_map((name, copies) => match @goals.get(name) {
    some(goal) => found.paths.get(goal.path)?.target
    none => copies.winner(folders)?.target
  })
}

// Returns the names of the links that paths on these #! lines lead through.
fn Question.links_on(self, lines: [Shebang]) -> Set<Text> {
  paths = Set.of(Set.of(lines).keys().flat_map(line => line.paths()))
  Set.of(paths.filter_map(path => @offered.link_on(path)))
}
