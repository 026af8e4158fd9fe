// What typing a command comes to on one search list, in a form that can be compared.
import ./launch { Ending }
import ./survey { FileId, Survey }

// This has no paths in it, so two paths to one file make no difference.
pub type Outcome = not_found | runs(file: FileId, interpreters: List<FileId?>, ending: Ending)

pub fn of(survey: Survey, folders: [Text], name: Str) -> Outcome {
  proved require survey.commands.has(name)
  claim match result {
    :not_found => survey.commands[name].winning_file(folders) is none
    :runs(file, interpreters, ending) => survey.commands[name].winning_file(folders) == file
      and launch.trail(survey, folders, :found(file, true, true), [])
        == launch.Trail { files: interpreters, ending }
  }

  winner = survey.commands[name].winner(folders) else return :not_found
  file = winner.executable() else panic("a winner can be executed")
  started = launch.follow(survey, folders, winner)
  :runs(file, started.interpreters.map(entry => entry.executable()), started.ending)
}

// Whether there's a winner that's known not to start.
pub fn Outcome.is_broken(self) -> Bool { self is :runs(_, _, ending) and ending.is_failure() }
