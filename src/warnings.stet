// Words what a survey couldn't see, or what may not hold elsewhere. Each function returns lines for
// standard error, which don't change the exit code.
import ./outcome
import ./pathname { is_absolute }
import ./pin_plan { PinPlan }
import ./quoting { quote, route }
import ./survey { FolderState, Survey }

// Returns a line for each way in which a folder may not be searched as its owner expects.
pub fn about_folders(survey: Survey) -> List<Text> {
  var lines = List<Text>()
  for folder, state in survey.folders {
    if relative_warning(folder) is some(warning) { lines.push(warning) }
    if folder_problem(state) is some(problem) { lines.push("{quote(folder)} {problem}") }
  }

  lines
}

// Returns a line for each copy, interpreter or wanted file that this user can't get to see.
pub fn about_files(survey: Survey) -> List<Text> {
  var entries = survey.commands.values().flat_map(copies => copies.by_folder.values())
  entries.extend(survey.paths.values())

  unseen = entries.filter(entry => entry.target is :denied)
  Set.of(unseen.map(entry => "{route(entry)} is in a folder that can't be entered")).keys().sorted()
}

// Returns a line for each command that may differ between two search lists without that being seen.
pub fn about_comparing(survey: Survey, search_lists: [List<Text>]) -> List<Text> {
  claim terminates

  var lines = List<Text>()
  for name in survey.commands.keys().sorted() {
    if search_lists.any(folders => outcome.of(survey, folders, name).is_unknown()) {
      lines.push("what {quote(name)} loads isn't fully known, so a difference may be missed")
    }
  }

  lines
}

// Returns what `pin` has to add to the warnings about today's folders and files.
pub fn about_pinning(today: Survey, pinned: PinPlan) -> List<Text> {
  current = pinned.proposals.map(proposal => proposal.bench.folders)
  proposed = pinned.proposals.map(proposal => proposal.order)
  unknown = about_comparing(pinned.before, current) + about_comparing(pinned.after, proposed)
  about_new_disk(today, pinned.after) + Set.of(unknown).keys()
}

// Returns the warnings that the disk will deserve once it's pinned, and doesn't today.
fn about_new_disk(today: Survey, after: Survey) -> List<Text> {
  var coming = List<Text>()
  for folder, state in after.folders {
    if state != today.folders.get(folder) and folder_problem(state) is some(problem) {
      coming.push("{quote(folder)} {problem}")
    }
  }

  known = Set.of(about_files(today))
  coming.extend(about_files(after).filter(warning => not known.has(warning)))
  for loader in replaced_loaders(today, after) {
    coming.push("the loader {quote(loader)} is another file for all that use it")
  }

  added = after.folders.keys().filter(folder => not today.folders.has(folder))
  added.filter_map(folder => relative_warning(folder))
    + coming.map(warning => "once the links are made, {warning}")
}

// A loader that works has no row in a report, so a change to it wouldn't show there.
fn replaced_loaders(today: Survey, after: Survey) -> Set<Text> {
  var replaced = Set<Text>()
  for _, header in after.headers {
    :program(some(loader)) = header else continue
    if today.paths.get(loader)?.executable() is some(was)
        and after.paths[loader].executable() is some(file)
        and file != was {
      replaced.add(loader)
    }
  }

  replaced
}

fn relative_warning(folder: Str) -> Text? {
  if is_absolute(folder) { return none }
  "{quote(folder)} is relative, so what it holds depends on the working folder"
}

table folder_problem(state: FolderState) -> Str? {
  :listed       => none
  :unlisted     => "can't be listed, so only commands that are named elsewhere were looked for"
  :missing      => "doesn't exist"
  :not_folder   => "isn't a folder"
  :unresolvable => "is a loop of links, or too long a name"
  :denied       => "can't be entered by this user"
}
