// Puts together all that `pin` is to do, and checks it against the disk as it will be.
import ./disk { PinFolder }
import ./lab { Bench, Lab, Want }
import ./needed
import ./outcome { Change }
import ./pinning { Problem, Proposal, Step }
import ./plan { is_surveyed }
import ./scan
import ./survey { Survey, have_same_commands }

// `before` is a survey of today's lists, and `after` of the proposed ones once the steps are taken.
pub type PinPlan {
  pub readonly wants: List<Want>,
  pub readonly steps: List<(Text, Step)>,
  pub readonly proposals: List<Proposal>,
  pub readonly before: Survey,
  pub readonly after: Survey,
}
  claim every want in @wants { is_surveyed(@before, want) }
  claim have_same_commands(@before, @after)

pub type Verdict = ready(PinPlan) | unpinnable(List<Problem>)

// `present` is the folder as it is today, and `path` is how the user wrote it.
pub fn make(
  today: Survey,
  chosen: Lab,
  path: Str,
  present: PinFolder,
  only_needed: Bool,
) -> Verdict {
  proved require every want in chosen.wants { is_surveyed(today, want) }
  claim if succeeds and result is :unpinnable(problems) { pinning.shows_defects(today, problems) }

  Lab { benches, wants } = chosen
  problems = pinning.problems(today, wants)
  if not problems.is_empty() { return :unpinnable(problems) }

  var planned = with_every_link(present, wants)
  proposals = benches.map(bench => proposal_for(bench, path, planned))
  orders = proposals.map(proposal => proposal.order)
  if only_needed { planned.links = needed.links(today, orders, wants, planned) }

  current = benches.flat_map(bench => bench.folders)
  proposed = orders.flat_map(order => order)
  (before, after) = scan.before_and_after(today, current, scan.leads_of(wants), proposed, planned)
  unreached = pinning.unreached(today, after, proposals, wants, planned.links)
  if not unreached.is_empty() { return :unpinnable(unreached) }

  steps = pinning.steps(present.links, planned.links, wants)
  :ready(PinPlan { wants, steps, proposals, before, after })
}

// Returns the folder with a link for each wanted command, and no other.
fn with_every_link(present: PinFolder, wants: [Want]) -> PinFolder {
  claim if succeeds {
    every want in wants { result.links.has(want.command) }
  }

  var folder = PinFolder { ..present, links: Map() }
  for name, want in pinning.first_wants(wants) { folder.links[name] = disk.absolute(want.path) }
  folder
}

fn proposal_for(bench: Bench, path: Str, planned: PinFolder) -> Proposal {
  own = bench.folders.find_where(
    entry => pinning.may_stand_for(entry, path) and planned.is_at(entry)
  )
  Proposal { bench, order: pinning.search_list(path, bench.folders, own) }
}

pub fn PinPlan.change_for(self, proposal: Proposal) -> Change {
  Change { before: @before, current: proposal.bench.folders, after: @after, order: proposal.order }
}
