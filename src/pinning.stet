// Plans a folder that holds a link to each wanted copy.
import ./lab { Want }

// What becomes of one name in the folder. Each text is the one that the link is to have.
pub type Step = link(Text) | keep(Text) | relink(Text) | remove

// Returns the first want for each command, which is the one that its link is made from.
pub fn first_wants(wants: [Want]) -> Map<Text, Want> {
  claim every name: Text {
    result.get(name) == wants.first_where(want => want.command == name)
  }

  var firsts = Map<Text, Want>()
  for at, want in wants {
    invariant every name: Text {
      firsts.get(name) == wants[..at].first_where(other => other.command == name)
    }

    if not firsts.has(want.command) { firsts[want.command] = want }
  }

  firsts
}

// `present` and `planned` have each link's text, by its name. The steps are in order of name.
pub fn steps(present: Map<Text, Text>, planned: Map<Text, Text>) -> List<(Text, Step)> {
  names = planned.keys() + present.keys().filter(name => not planned.has(name))
  names.sorted().map(name => (name, step_for(present.get(name), planned.get(name))))
}

fn step_for(present: Str?, planned: Str?) -> Step {
  text = planned else return :remove
  if present is none { :link(text) } else if present == text { :keep(text) } else { :relink(text) }
}
