// The rules for a folder that holds a link to each wanted copy. Nothing here looks at the disk.
import system
import ./lab { Bench, Want }
import ./pathname { is_absolute, max_name_bytes }
import ./survey { FileId, Survey }

// What becomes of one name in the folder. Each text is the one that the link is to have. `skip` is
// for a wanted command that has no link, and gets none.
pub type Step = link(Text) | keep(Text) | relink(Text) | remove | skip

// `order` is the search list that the bench is to use.
pub data Proposal { bench: Bench, order: List<Text> }

// Why some wants can't be pinned.
pub type Problem =
  | cannot_execute(Want)
  | bad_name(Want)  // no link can have its command's name
  | contradiction(Want, Want)
  | unreached(Want)  // its link wouldn't lead to its file

// The wants are the lab's, and what's said of them is so.
spec fn is_real(survey: Survey, wants: [Want], problem: Problem) -> Bool {
  match problem {
    :cannot_execute(want) => wants.has(want) and file_of(survey, want) is none
    :bad_name(want) => wants.has(want) and not is_link_name(want.command)
    :contradiction(one, other) => wants.has(one)
      and wants.has(other)
      and can_link(survey, one)
      and can_link(survey, other)
      and one.command == other.command
      and file_of(survey, one) != file_of(survey, other)
    :unreached(_) => false
  }
}

// The survey can say what's wrong with each wanted file that can't be executed.
pub spec fn shows_defects(survey: Survey, problems: [Problem]) -> Bool {
  every problem in problems {
    if problem is :cannot_execute(want) {
      survey.paths.get(want.path) is some(entry) and entry.executable() is none
    }
  }
}

spec fn can_link(survey: Survey, want: Want) -> Bool {
  file_of(survey, want) is not none and is_link_name(want.command)
}

spec fn is_blamed(problems: [Problem], want: Want) -> Bool {
  any problem in problems {
    match problem {
      :cannot_execute(blamed) | :bad_name(blamed) | :unreached(blamed) => blamed == want
      :contradiction(one, other) => one == want or other == want
    }
  }
}

// Returns the wanted file, if it can be executed.
pub fn file_of(survey: Survey, want: Want) -> FileId? { survey.paths.get(want.path)?.executable() }

pub fn is_link_name(name: Str) -> Bool {
  bytes = system.encode_file_name(name) else return false
  name != "." and name != ".." and bytes.size <= max_name_bytes
}

// Returns the problems in order of their first lines. No want is in two of them.
pub fn problems(survey: Survey, wants: [Want]) -> List<Problem> {
  claim every problem in result { is_real(survey, wants, problem) }

  // One link for each command would meet all the wants that aren't blamed.
  claim every one in wants {
    is_blamed(result, one)
      or (can_link(survey, one) and every other in wants {
        is_blamed(result, other)
          or one.command != other.command
          or file_of(survey, one) == file_of(survey, other)
      })
  }

  // For each command, these wants all name one file, and aren't in a contradiction yet.
  var unopposed = Map<Text, List<Want>>(), found = List<Problem>()
  for at, want in wants {
    invariant every problem in found { is_real(survey, wants, problem) }
    invariant every name, group in unopposed {
      every one in group {
        wants.has(one)
          and one.command == name
          and can_link(survey, one)
          and file_of(survey, one) == file_of(survey, group[0])
      }
    }

    invariant every done in wants[..at] {
      is_blamed(found, done) or (unopposed.get(done.command) is some(group) and group.has(done))
    }

    if file_of(survey, want) is none {
      found.push(:cannot_execute(want))
    } else if not is_link_name(want.command) {
      found.push(:bad_name(want))
    } else {
      edit earlier = unopposed.get_or_insert(want.command, [])
      if earlier.first() is some(first) and file_of(survey, first) != file_of(survey, want) {
        found.push(:contradiction(earlier.remove(0), want))
      } else {
        earlier.push(want)
      }
    }
  }

  found.sorted_by(problem => problem.first_line())
}

fn Problem.first_line(self) -> Int {
  match self {
    :cannot_execute(want) | :bad_name(want) | :contradiction(want, _) | :unreached(want) =>
      want.line_number
  }
}

// Returns the first want for each command, which is the one that its link is made from.
pub fn first_wants(wants: [Want]) -> Map<Text, Want> {
  claim every name: Text {
    result.get(name) == wants.first_where(want => want.command == name)
  }

  var firsts = Map<Text, Want>()
  for want in wants {
    if not firsts.has(want.command) { firsts[want.command] = want }
  }

  firsts
}

// A relative entry only leads to the folder from some working folders.
pub fn may_stand_for(entry: Str, folder: Str) -> Bool {
  is_absolute(entry) or not is_absolute(folder)
}

// `own` is the position of the bench's first entry that stands for the folder, if it has one.
pub fn search_list(folder: Str, folders: [Text], own: Size?) -> List<Text> {
  proved require if own is some(at) { at < folders.size and may_stand_for(folders[at], folder) }

  claim result
    == if own is some(at) { [folders[at]] + folders.without(at) } else { [Text(folder)] + folders }

  // An absolute folder is searched first, whichever folder the bench's user works in.
  claim if folder.starts_with("/") { result[0].starts_with("/") }

  var order = copy folders
  first = if own is some(at) { order.remove(at) } else { Text(folder) }
  order.insert(0, first)
  order
}

// Returns the wants whose links wouldn't lead to their files from some bench's first folder. A link
// is one more step and a longer path, which Linux may not follow. A want that has no link in
// `planned` has to win without one.
pub fn unreached(
  today: Survey,
  after: Survey,
  proposals: [Proposal],
  wants: [Want],
  planned: Map<Text, Text>,
) -> List<Problem> {
  proved require every want in wants { file_of(today, want) is not none }
  claim every problem in result { problem is :unreached(_) }

  // If nothing is reported, every wanted file wins on every bench.
  claim if result.is_empty() {
    every proposal in proposals {
      every want in wants {
        today.paths.get(want.path)?.target is some(:found(file, true, true))
          and after.commands.get(want.command)?.winning_file(proposal.order) == file
      }
    }
  }

  missed = wants.filter(want => proposals.any(proposal => {
    file_after(after, proposal, want, planned.has(want.command)) != file_of(today, want)
  }))

  missed.map(want => Problem.unreached(want))
}

fn file_after(after: Survey, proposal: Proposal, want: Want, has_link: Bool) -> FileId? {
  copies = try after.commands.get(want.command)
  if not has_link { return copies.winning_file(proposal.order) }
  copies.executable_in(try proposal.order.first())
}

// `present` and `planned` have each link's text, by its name. The steps are in order of name.
pub fn steps(
  present: Map<Text, Text>,
  planned: Map<Text, Text>,
  wants: [Want],
) -> List<(Text, Step)> {
  claim every name: Text {
    result.any(row => row.0 == name)
      == (present.has(name) or planned.has(name) or wants.any(want => want.command == name))
  }

  claim every row in result {
    match row.1 {
      :link(text) => planned.get(row.0) == text and not present.has(row.0)
      :keep(text) => planned.get(row.0) == text and present.get(row.0) == text
      :relink(text) =>
        planned.get(row.0) == text and present.get(row.0) is some(was) and was != text
      :remove => not planned.has(row.0) and present.has(row.0)
      :skip => not planned.has(row.0) and not present.has(row.0)
    }
  }

  names = Set.of(planned.keys() + present.keys() + lab.wanted_commands(wants).keys())
  names.keys().sorted().map(name => (name, step_for(present.get(name), planned.get(name))))
}

fn step_for(present: Str?, planned: Str?) -> Step {
  text = planned else return if present is none { :skip } else { :remove }
  if present is none { :link(text) } else if present == text { :keep(text) } else { :relink(text) }
}
