// What typing a command comes to on one search list, in a form that can be compared.
import ./lab { Bench, Want }
import ./launch { Ending }
import ./survey { FileId, Survey, have_same_commands }

// This has no paths in it, so two paths to one file make no difference.
pub type Outcome = not_found | runs(file: FileId, interpreters: List<FileId?>, ending: Ending)

// A command that doesn't come to the same files on every bench. Each group has the positions of
// benches that agree.
pub data Difference { name: Text, groups: List<List<Size>> }

// A bench's move from its `current` search list to `order`. Each list has a survey of its own,
// since the disk may change too.
pub data Change { before: read Survey, current: [Text], after: read Survey, order: [Text] }

// On both lists, the command has the same winning file or none, and loads the same files to the
// same end.
pub spec fn agree(survey: Survey, one: [Text], other: [Text], name: Str) -> Bool {
  is_unchanged(survey, one, survey, other, name)
}

// The same, where each list has a survey of its own, since the disk may change too.
pub spec fn is_unchanged(
  before: Survey,
  current: [Text],
  after: Survey,
  order: [Text],
  name: Str,
) -> Bool {
  before.commands.get(name) is some(old_copies)
    and after.commands.get(name) is some(new_copies)
    and old_copies.winning_file(current) == new_copies.winning_file(order)
    and if old_copies.winning_file(current) is some(file) {
      launch.trail(before, current, :found(file, true, true), [])
        == launch.trail(after, order, :found(file, true, true), [])
    }
}

// Two paths to one file are no difference, whether it's the winner or what env finds.
pub proof fn same_files_agree(survey: Survey, one: [Text], other: [Text], name: Str) {
  require survey.commands.get(name) is some(copies)
    and copies.winning_file(one) == copies.winning_file(other)
  require launch.are_alike_to_env(survey, one, other)

  claim agree(survey, one, other, name)

  if survey.commands[name].winning_file(one) is some(file) {
    launch.paths_are_ignored(survey, one, other, :found(file, true, true), [])
  }
}

pub spec fn all_agree(survey: Survey, benches: [Bench], name: Str) -> Bool {
  every one in benches {
    every other in benches { agree(survey, one.folders, other.folders, name) }
  }
}

// Every bench is in a group, and two benches are in the same one exactly when they agree.
pub spec fn is_grouping(survey: Survey, benches: [Bench], name: Str, groups: [List<Size>]) -> Bool {
  every group in groups {
    group.size > 0 and every at in group { at < benches.size }
  }
    and every at in 0..benches.size {
      any group in groups { group.has(at) }
    }
    and every first in 0..groups.size {
      every second in 0..groups.size {
        every one in groups[first] {
          every other in groups[second] {
            agree(survey, benches[one].folders, benches[other].folders, name) == (first == second)
          }
        }
      }
    }
}

pub spec fn is_difference(survey: Survey, benches: [Bench], difference: Difference) -> Bool {
  survey.commands.has(difference.name)
    and not all_agree(survey, benches, difference.name)
    and is_grouping(survey, benches, difference.name, difference.groups)
}

spec fn is_outcome(survey: Survey, folders: [Text], name: Str, outcome: Outcome) -> Bool {
  survey.commands.get(name) is some(copies) and match outcome {
    :not_found => copies.winning_file(folders) is none
    :runs(file, interpreters, ending) => copies.winning_file(folders) == file
      and launch.trail(survey, folders, :found(file, true, true), [])
        == launch.Trail { files: interpreters, ending }
  }
}

pub fn of(survey: Survey, folders: [Text], name: Str) -> Outcome {
  proved require survey.commands.has(name)
  claim is_outcome(survey, folders, name, result)

  winner = survey.commands[name].winner(folders) else return :not_found
  file = winner.executable() else never
  started = launch.follow(survey, folders, winner)
  :runs(file, started.interpreters.map(entry => entry.executable()), started.ending)
}

pub fn Change.affects(self, name: Str) -> Bool {
  proved require @before.commands.has(name) and @after.commands.has(name)
  claim result == not is_unchanged(@before, @current, @after, @order, name)

  of(@before, @current, name) != of(@after, @order, name)
}

// Returns the commands that nobody asked about, but that are affected, in order of name.
pub fn Change.side_effects(self, wants: [Want]) -> List<Text> {
  proved require have_same_commands(@before, @after)
  claim every name: Text {
    result.has(name)
      == (@before.commands.has(name)
        and not wants.any(want => want.command == name)
        and not is_unchanged(@before, @current, @after, @order, name))
  }

  wanted = lab.wanted_commands(wants)
  names = @before.commands.keys().sorted()
  var changed = List<Text>()
  for at, name in names {
    invariant every other: Text {
      changed.has(other)
        == (names[..at].has(other)
          and not wanted.has(other)
          and not is_unchanged(@before, @current, @after, @order, other))
    }

    if not wanted.has(name) and @affects(name) { changed.push(name) }
  }

  changed
}

// Returns the commands on which some benches disagree, in order of name.
pub fn differences(survey: Survey, benches: [Bench]) -> List<Difference> {
  claim every found in result { is_difference(survey, benches, found) }
  claim every name, _ in survey.commands {
    all_agree(survey, benches, name) or any found in result { found.name == name }
  }

  var found = List<Difference>()
  names = survey.commands.keys().sorted()
  for at, name in names {
    invariant every done in names[..at] {
      all_agree(survey, benches, done) or any difference in found { difference.name == done }
    }

    groups = group_benches(survey, benches, name)
    if groups.size > 1 { found.push(Difference { name, groups }) }
  }

  found
}

fn group_benches(survey: Survey, benches: [Bench], name: Str) -> List<List<Size>> {
  proved require survey.commands.has(name)
  claim is_grouping(survey, benches, name, result)
  claim (result.size <= 1) == all_agree(survey, benches, name)

  var groups = Map<Outcome, List<Size>>()
  for at, bench in benches {
    invariant every shared, group in groups {
      group.size > 0 and every member in group {
        member < at and is_outcome(survey, benches[member].folders, name, shared)
      }
    }

    invariant every member in 0..at {
      any _, group in groups { group.has(member) }
    }

    groups.get_or_insert(of(survey, bench.folders, name), []).push(at)
  }

  groups.values()
}

// Whether there's a winner that's known not to start.
pub fn Outcome.is_broken(self) -> Bool { self is :runs(_, _, ending) and ending.is_failure() }

pub fn Outcome.is_unknown(self) -> Bool { self is :runs(_, _, ending) and ending.is_unknown() }
