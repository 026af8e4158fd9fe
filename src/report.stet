// Words what a survey shows.
import ./lab { Bench, Want }
import ./launch { Ending, Launch }
import ./outcome { Change }
import ./pin_plan { PinPlan }
import ./pinning { Problem }
import ./plan
import ./quoting { quote, route }
import ./survey { Copies, Entry, Survey, have_same_commands }

// `has_findings` means that something needs a person's attention, and sets the exit code.
pub data Report { text: Text = "", has_findings: Bool = false }

// A command's winner, the interpreters that it loads, and anything that's to be said of them.
data Start { winner: read Entry, interpreters: List<Entry>, remark: Remark? }

type Remark = failure(Text) | note(Text)

// Shows each copy of the named commands, or of all of a bench's commands if none is named.
pub fn which(survey: Survey, benches: [Bench], named: [Text]) -> Report {
  proved require every name in named { survey.commands.has(name) }
  claim terminates

  var report = Report {}
  names = if named.is_empty() { survey.commands.keys().sorted() } else { copy named }
  for bench in benches {
    report.add_heading(bench)
    for name in names {
      copies = survey.commands[name]
      if named.is_empty() and not bench.folders.any(folder => holds(survey, folder, copies)) {
        continue
      }

      report.add_command(survey, name, bench.folders)
      found = outcome.of(survey, bench.folders, name)
      if found.is_broken() or (found is :not_found and not named.is_empty()) {
        report.has_findings = true
      }
    }
  }

  report
}

// Shows the commands for which the winner hides a different file.
pub fn hidden(survey: Survey, benches: [Bench]) -> Report {
  claim terminates

  var report = Report {}
  names = survey.commands.keys().sorted()
  for bench in benches {
    report.add_heading(bench)
    hiding = names.filter(name => survey.commands[name].hides_a_copy(bench.folders))
    for name in hiding { report.add_command(survey, name, bench.folders) }

    if hiding.is_empty() {
      report.text.add("  no hidden copies\n")
    } else {
      report.has_findings = true
    }
  }

  report
}

// Shows the commands that don't come to the same files on every bench. Benches that agree are shown
// together, with the paths that the first of them uses.
pub fn differences(survey: Survey, benches: [Bench]) -> Report {
  claim terminates
  claim result.has_findings
    == any name, _ in survey.commands { not outcome.all_agree(survey, benches, name) }
  claim if not result.has_findings { result.text == "no differences\n" }

  found = outcome.differences(survey, benches)
  if found.is_empty() { return Report { text: "no differences\n" } }

  var report = Report {}
  for difference in found {
    report.text.add("{quote(difference.name)}\n")
    for group in difference.groups {
      report.text.add("  on {group.map(at => quote(benches[at].name)).join(", ")}\n")
      report.add_start("wins", start_of(survey, benches[group[0]].folders, difference.name))
    }
  }

  report.has_findings = true
  report
}

// Shows an order for each bench and all that it changes, or else why there's none.
pub fn orders(survey: Survey, benches: [Bench], wants: [Want]) -> Report {
  proved require every want in wants { plan.is_surveyed(survey, want) }
  claim terminates

  var report = Report {}
  for bench in benches {
    report.add_heading(bench)
    match plan.propose(survey, bench.folders, wants) {
      :order(order) => {
        change = Change { before: survey, current: bench.folders, after: survey, order }
        report.add_change(change, wants)
      }
      :contradictions(groups) => {
        report.has_findings = true
        for group in groups { report.add_contradiction(survey, bench.folders, group) }
      }
    }
  }

  report
}

// Shows what becomes of each name in a folder of links, and all that it changes on each bench.
pub fn pins(folder: Str, pinned: PinPlan) -> Report {
  claim terminates

  var report = Report { text: "folder {quote(folder)}\n" }
  for (name, step) in pinned.steps {
    report.text.add(match step {
      :link(text) => "  link {quote(name)} -> {quote(text)}\n"
      :keep(text) => "  keep {quote(name)} -> {quote(text)}\n"
      :relink(text) => "  relink {quote(name)} -> {quote(text)}\n"
      :remove => "  remove {quote(name)}\n"
      :skip => "  skip {quote(name)}\n"
    })
  }

  for proposal in pinned.proposals {
    report.add_heading(proposal.bench)
    report.add_change(pinned.change_for(proposal), pinned.wants)
  }

  report
}

// Returns a line for each bench and command that `pins` shows failing once the links are made.
pub fn pin_failures(pinned: PinPlan) -> List<Text> {
  claim terminates

  var lines = List<Text>()
  for proposal in pinned.proposals {
    for (_, name) in commands_shown(pinned.change_for(proposal), pinned.wants) {
      if start_of(pinned.after, proposal.order, name)?.remark is some(:failure(reason)) {
        lines.push("{quote(name)} won't start on bench {quote(proposal.bench.name)}: {reason}")
      }
    }
  }

  lines
}

// Shows the wants that can't be pinned.
pub fn pin_problems(survey: Survey, folder: Str, problems: [Problem]) -> Report {
  proved require pinning.shows_defects(survey, problems)
  claim terminates

  var report = Report { text: "folder {quote(folder)}\n", has_findings: true }
  for problem in problems {
    match problem {
      :cannot_execute(want) => report.add_unmet(want, route_and_defect(survey.paths[want.path]))
      :bad_name(want) => report.add_unmet(want, "no link can have that name")
      :unreached(want) => report.add_unmet(want, "a link in this folder wouldn't reach that file")
      :contradiction(one, other) => {
        report.text.add("  these wants contradict each other\n")
        report.add_want(one)
        report.add_want(other)
      }
    }
  }

  report
}

// A folder that's a loop of links has an entry for every command, but no copy to show.
fn holds(survey: Survey, folder: Str, copies: Copies) -> Bool {
  copies.by_folder.has(folder) and survey.folders.get(folder) != :unresolvable
}

fn Report.add_heading(edit self, bench: Bench) { @text.add("bench {quote(bench.name)}\n") }

fn Report.add_row(edit self, label: Str, detail: Str) {
  @text.add("    {label.pad_end(8)} {detail}\n")
}

fn Report.add_command(edit self, survey: Survey, name: Str, folders: [Text]) {
  proved require survey.commands.has(name)

  copies = survey.commands[name]
  @text.add("  {quote(name)}\n")
  for at, folder in folders {
    if not holds(survey, folder, copies) { continue }
    entry = copies.by_folder[folder]
    match copies.role(folders, at) else never {
      :wins => @add_start("wins", start_of(survey, folders, name))
      :hidden => @add_row("hidden", route(entry))
      :same_file_as(earlier) => @add_row("same", "{route(entry)} (the file at {quote(earlier)})")
      :skipped => @add_row("skipped", route_and_defect(entry))
    }
  }

  if copies.winner(folders) is none { @add_not_found() }
}

fn Report.add_not_found(edit self) { @text.add("    not found\n") }

// Adds a row for the winner, one for each of its interpreters, and one for any remark.
fn Report.add_start(edit self, label: Str, found: Start?) {
  start = found else return @add_not_found()
  @add_row(label, route(start.winner))
  for interpreter in start.interpreters { @add_row("  via", route(interpreter)) }

  match start.remark {
    some(:failure(reason)) => @add_row("  fails", reason)
    some(:note(note)) => @add_row("  note", note)
    none => {}
  }
}

// Returns none if the command has no winner.
fn start_of(survey: Survey, folders: [Text], name: Str) -> Start? {
  proved require survey.commands.has(name)

  winner = try survey.commands[name].winner(folders)
  Launch { interpreters, ending } = launch.follow(survey, folders, winner)
  remark = describe(ending, interpreters.last() else winner)
    .map(words => if ending.is_failure() { Remark.failure(words) } else { Remark.note(words) })
  Start { winner, interpreters, remark }
}

// `last` is the last file that the launch came to.
fn describe(ending: Ending, last: Entry) -> Text? {
  require if ending is :blocked { last.executable() is none }

  path = quote(last.path)
  match ending {
    :starts => none
    :blocked => "{path}: {defect(last)}"
    :not_found(sought) => "env finds no usable {quote(sought)} on this search list"
    :no_interpreter => "{path} has a #! line that names no interpreter"
    :too_deep => "scripts are nested more deeply than Linux allows"
    :endless => "env starts the same script over and over"
    :no_format => "{path} is neither ELF nor a #! script, so a shell reads the command itself"
    :binary => "{path} is binary, but not a program that Linux knows how to start"
    :unreadable => "{path} can't be read, so any interpreter that it has is unknown"
    :unclear_env => "what env starts is unknown, since it's given options, quotes or variables"
    :wrapped_env => "what env starts is unknown, since it's a script itself"
  }
}

fn Report.add_change(edit self, change: Change, wants: [Want]) {
  proved require every want in wants { plan.is_surveyed(change.before, want) }
  proved require have_same_commands(change.before, change.after)

  @text.add(if change.order == change.current { "  keep" } else { "  use" })
  @text.add(" PATH={quote(change.order.join(":"))}\n")

  for (label, name) in commands_shown(change, wants) {
    @text.add("  {label} {quote(name)}\n")
    if change.affects(name) {
      @add_start("was", start_of(change.before, change.current, name))
    }

    start = start_of(change.after, change.order, name)
    @add_start("wins", start)
    if start?.remark is some(:failure(_)) { @has_findings = true }
  }
}

// Returns the wanted commands, and then the others that are affected, each after its label.
fn commands_shown(change: Change, wants: [Want]) -> List<(Str, Text)> {
  proved require every want in wants { plan.is_surveyed(change.before, want) }
  proved require have_same_commands(change.before, change.after)
  claim every row in result { change.before.commands.has(row.1) }

  lab.wanted_commands(wants).map(name => ("wanted", name))
    + change.side_effects(wants).map(name => ("also changes", name))
}

fn Report.add_contradiction(edit self, survey: Survey, folders: [Text], group: [Want]) {
  proved require every want in group { plan.is_surveyed(survey, want) }

  if group is [want] {
    entry = survey.paths[want.path]
    return @add_unmet(
      want,
      if entry.executable() is none {
        route_and_defect(entry)
      } else {
        "none of this bench's folders has that file as {quote(want.command)}"
      },
    )
  }

  // Only the rivals that another of these wants needs first are part of the contradiction.
  @text.add("  these wants contradict each other\n")
  demands = group.map(want => plan.demand_of(survey, folders, want))
  needed = Set.of(demands.flat_map(demand => demand.holders))
  for at, demand in demands {
    holders = demand.holders.map(folder => quote(folder))
    rivals = demand.rivals.filter(folder => needed.has(folder)).map(folder => quote(folder))
    @add_want(group[at])
    @text.add("      needs {holders.join(" or ")} before {rivals.join(" and ")}\n")
  }
}

fn Report.add_unmet(edit self, want: Want, reason: Str) {
  @text.add("  this want can't be met\n")
  @add_want(want)
  @text.add("      {reason}\n")
}

fn Report.add_want(edit self, want: Want) {
  @text.add("    line {want.line_number}: want {quote(want.command)} {quote(want.path)}\n")
}

fn route_and_defect(entry: Entry) -> Text {
  require entry.executable() is none

  "{route(entry)} ({defect(entry)})"
}

// Says why an entry can't be executed.
fn defect(entry: Entry) -> Str {
  require entry.executable() is none

  match entry.target {
    :found(_, false, _) => "not a regular file"
    :found(_, true, _) => "no execute permission"
    :missing => if entry.links.is_empty() { "no such file" } else { "broken link" }
    :unresolvable => "a loop of links, or too long a name"
    :denied => "in a folder that can't be entered"
  }
}
