// Chooses the links that `pin --needed` plans. A link is needed if some bench would get another
// file without it, or none, or if a #! line leads through it on the way to starting a winner.
//
// Each link can bring in a copy or a script that changes which others are needed, so both kinds are
// searched for in rounds, until a round changes nothing. In a circle, links would come and go
// forever. So once a search finds that it's in one, it holds on to its links. The two searches tell
// that differently, and can't share a test, since a circle's plan depends on where it's stopped.
part needed/for_wants, needed/for_scripts

import ./disk { PinFolder }
import ./header { Shebang }
import ./lab { Want }
import ./launch
import ./pathname { is_absolute }
import ./pinning
import ./scan
import ./survey { Copies, FileId, Lead, Survey, Target }

// The file that a command's wants name, one of their paths to it, and whether any is absolute.
data Goal { file: FileId?, path: Text, has_absolute_path: Bool }

// Which of the `offered` links does it take to meet the goals on each search list? An answer is a
// set of their names. `leads` is what a survey has to cover to judge one.
type Question {
  offered: PinFolder,
  goals: Map<Text, Goal>,
  search_lists: List<List<Text>>,
  leads: List<Lead>,
}
  claim every name, _ in @goals { @offered.links.has(name) }

// `offered` has a link for each wanted command. Returns those that are needed.
pub fn links(
  today: Survey,
  search_lists: [List<Text>],
  wants: [Want],
  offered: PinFolder,
) -> Map<Text, Text> {
  proved require every want in wants { offered.links.has(want.command) }

  // Each link has the text that it would have without --needed.
  claim if succeeds {
    every name, text in result { offered.links.get(name) == text }
  }

  leads = scan.leads_of(wants) + scan.commands_of(today)
  question = Question { offered, goals: goals_of(today, wants), search_lists, leads }

  // Today's disk won't do, since a copy may only win there through a link that's to go.
  with_no_links = question.survey_with(Set())
  baseline = question.baseline(with_no_links)
  var chosen = question.links_for_wants(baseline, for_scripts: Set())
  if question.first_guess_for_scripts(with_no_links, chosen) is some(guess) {
    chosen = question.links_for_wants(baseline, question.links_for_scripts(baseline, guess))
  }

  question.folder_with(chosen).links
}

fn goals_of(today: Survey, wants: [Want]) -> Map<Text, Goal> {
  claim every name, _ in result { wants.any(want => want.command == name) }

  absolute = lab.wanted_commands(wants.filter(want => is_absolute(want.path)))
  Map.of(wants, want => {
    file = pinning.file_of(today, want)
    has_absolute_path = absolute.has(want.command)
    (Text(want.command), Goal { file, path: want.path, has_absolute_path })
  })
}

fn Question.folder_with(self, names: Set<Text>) -> PinFolder {
  claim every name, text in result.links { @offered.links.get(name) == text }

  var folder = copy @offered
  folder.links.retain((name, _) => names.has(name))
  folder
}

// Surveys the disk as it will be if the folder has just these links.
fn Question.survey_with(self, names: Set<Text>) -> Survey {
  claim if succeeds {
    every lead in @leads { survey.covers(result.commands, result.paths, lead) }
  }

  scan.survey(@search_lists.flat_map(folders => folders), @leads, @folder_with(names))
}
