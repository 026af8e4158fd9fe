// Chooses the links that `pin --needed` plans.
import ./disk { PinFolder }
import ./lab { Want }
import ./pinning { Proposal }
import ./scan
import ./survey { Copies, FileId, Survey }

// `full` has a link for each wanted command. Returns those without which some bench would get
// another file, or none.
pub fn links(
  today: Survey,
  proposals: [Proposal],
  wants: [Want],
  full: PinFolder,
) -> Map<Text, Text> {
  // Today's disk won't do, since a copy may only win there through a link that's to go.
  var pins = PinFolder { ..full, links: Map() }
  bare = scan.survey(proposals.flat_map(proposal => proposal.order), scan.leads_of(wants), pins)

  for name, want in pinning.first_wants(wants) {
    if not wins_everywhere(bare.commands[name], proposals, pinning.file_of(today, want)) {
      pins.links[name] = full.links[name]
    }
  }

  pins.links
}

fn wins_everywhere(copies: Copies, proposals: [Proposal], file: FileId?) -> Bool {
  proposals.all(proposal => copies.winning_file(proposal.order) == file)
}
