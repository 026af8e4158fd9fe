// So every lookup in the survey has to be proved to find something.
must only panic explicitly

import cli
import io
import system
import ./disk { PinFolder, UnfitFolder }
import ./lab { BadLine, Bench, CommandName, Lab, Want }
import ./pin_plan { PinPlan }
import ./quoting { quote }
import ./report { Report }
import ./scan
import ./script
import ./survey { Lead, Survey, covers }
import ./warnings

// No program that's found is ever run, and nothing on the disk is changed.
claim never uses programs
claim never uses files except [files.read]

// Shows which copy of each tool wins on a lab's benches. LAB is a file, or - for standard input,
// with lines like `bench NAME FOLDER:FOLDER...` and `want COMMAND FILE`.
data Options {
  benches: List<Text>,  // look only at this bench
  action: Action,
}

type Action =
  | which(lab: cli.FileOrDash, commands: List<CommandName>)  // show the winner and the other copies
  | hidden(lab: cli.FileOrDash)  // show the commands whose winner hides a different file
  | diff(lab: cli.FileOrDash)  // show the commands that differ between benches
  | order(lab: cli.FileOrDash)  // propose an order of folders that gives the wanted copies
  // propose a folder of links to the wanted copies
  | pin(lab: cli.FileOrDash, folder: Text, PinOptions)

data PinOptions {
  script: Bool,  // print a bash script that makes the folder, in place of the report
  needed: Bool,  // plan no link for a command whose wanted copy wins on every bench anyway
}

Options is cli.Cli { benches as "-b --bench NAME", action as "COMMAND" }

type Refusal =
  | no_benches
  | no_wants
  | unknown_bench(Text)
  | nothing_to_compare
  | needs_every_bench
  | wants_a_pin(Want, folder: Text)

// Leaves out the benches that weren't chosen, so that their folders aren't surveyed.
fn read_lab(file: cli.FileOrDash, chosen: [Text]) -> Lab {
  var found = lab.parse(io.reader_or_stdin(file.path()).read_all())
  if found.benches.is_empty() { fail Refusal.no_benches }
  for name in chosen {
    if not found.benches.any(bench => bench.name == name) { fail Refusal.unknown_bench(name) }
  }

  if not chosen.is_empty() { found.benches.retain(bench => chosen.has(bench.name)) }
  found
}

fn take_survey(benches: [Bench], asked: [Lead]) -> Survey {
  claim if succeeds {
    every lead in asked { covers(result.commands, result.paths, lead) }
  }

  result = scan.survey(benches.flat_map(bench => bench.folders), asked)
  warn(warnings.about_folders(result))
  warn(warnings.about_files(result))
  result
}

fn warn(lines: [Text]) {
  for line in lines { io.print_error("whichtool: warning: {line}") }
}

fn run(options: Options) -> Report {
  match options.action {
    :which(file, commands) => {
      benches = read_lab(file, options.benches).benches
      names = commands.map(command => Text(command))
      report.which(take_survey(benches, names.map(name => Lead.command(name))), benches, names)
    }
    :hidden(file) => {
      benches = read_lab(file, options.benches).benches
      report.hidden(take_survey(benches, []), benches)
    }
    :diff(file) => {
      benches = read_lab(file, options.benches).benches
      if benches.size < 2 { fail Refusal.nothing_to_compare }
      found = take_survey(benches, [])
      warn(warnings.about_comparing(found, benches.map(bench => bench.folders)))
      report.differences(found, benches)
    }
    :order(file) => {
      Lab { benches, wants } = read_lab(file, options.benches)
      if wants.is_empty() { fail Refusal.no_wants }
      found = take_survey(benches, scan.leads_of(wants))
      warn(warnings.about_comparing(found, benches.map(bench => bench.folders)))
      report.orders(found, benches, wants)
    }
    :pin(file, folder, pin_options) => {
      if pin_options.needed and not options.benches.is_empty() { fail Refusal.needs_every_bench }
      pin(read_lab(file, options.benches), folder, pin_options)
    }
  }
}

fn pin(chosen: Lab, path: Str, options: PinOptions) -> Report {
  if chosen.wants.is_empty() { fail Refusal.no_wants }
  present = read_pin_folder(path, chosen.wants)
  today = take_survey(chosen.benches, scan.leads_of(chosen.wants))
  match pin_plan.make(today, chosen, path, present, only_needed: options.needed) {
    :unpinnable(problems) => {
      reasons = report.pin_problems(today, path, problems)
      if options.script { on_standard_error(reasons) } else { reasons }
    }
    :ready(pinned) => {
      warn(warnings.about_pinning(today, pinned))
      if options.script { as_script(present, pinned) } else { report.pins(path, pinned) }
    }
  }
}

// Refuses a want that leads through one of the folder's links, since those are about to change.
fn read_pin_folder(path: Str, wants: [Want]) -> PinFolder {
  folder = disk.read_pin_folder(path)
  for want in wants {
    if folder.has_link_on(want.path) { fail Refusal.wants_a_pin(want, path) }
  }

  folder
}

// Where a script is expected, standard output may be going to a shell.
fn on_standard_error(reasons: Report) -> Report {
  io.print_error(reasons.text.trim_end())
  Report { has_findings: reasons.has_findings }
}

// The script takes the report's place, so standard error has to say what won't start.
fn as_script(folder: PinFolder, pinned: PinPlan) -> Report {
  failures = report.pin_failures(pinned)
  for failure in failures { io.print_error("whichtool: {failure}") }
  text = script.write(folder.real_path, pinned.steps)
  Report { text, has_findings: not failures.is_empty() }
}

fn describe(folder: UnfitFolder) -> Text {
  path = quote(folder.path)
  match folder.reason {
    :empty_path => "the folder's path is empty"
    :has_colon => "{path} has a colon, so it can't be on a search list"
    :no_parent => "{path} can't be made, since its parent folder doesn't exist"
    :unusable => "{path} isn't a folder that can be listed and entered"
    :holds(name) => "{path} holds {quote(name)}, which isn't a symbolic link"
    :behind_own_link => "{path} leads through one of its own links"
  }
}

fn report_error(exit_code: u8, message: Str) -> u8 {
  io.report(exit_code, "whichtool: {system.unquoted_line(message)}")
}

fn main() -> u8 {
  options = cli.read<Options>("whichtool") catch e { return cli.report(e) }
  result = run(options) catch failure {
    return report_error(2, match failure {
      BadLine(bad) => "line {bad.line_number}: {bad.mistake.message}"
      Refusal(:no_benches) => "the lab file has no bench"
      Refusal(:no_wants) => "the lab file wants nothing"
      Refusal(:unknown_bench(name)) => "the lab file has no bench named {quote(name)}"
      Refusal(:nothing_to_compare) => "diff needs at least two benches"
      Refusal(:needs_every_bench) =>
        "--needed can't be used with -b, since the folder serves the whole lab"
      Refusal(:wants_a_pin(want, folder)) =>
        "line {want.line_number}: {quote(want.path)} leads through a link in {quote(folder)}"
      UnfitFolder(folder) => describe(folder)
      io.Error(e) => "{e}"
    })
  }

  io.with_stdout(add => add(result.text)) catch e {
    return report_error(3, "the output is incomplete: {e}")
  }

  if result.has_findings { 1 } else { 0 }
}
