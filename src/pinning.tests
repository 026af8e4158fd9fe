import system { Disk, FakeDisk, Fs }
import unix { FileControl, FileInfo }
import ./fixtures { make_link, make_program }
import ./plan
import ./scan

with Fs, Disk, FileInfo, FileControl = FakeDisk.new()

test is_link_name {
  "cc"  => true
  "..." => true
  "."   => false
  ".."  => false
}

test "a link's name is limited in the bytes that it has on the disk" {
  expect is_link_name(system.decode_file_name(List.filled(255, u8(0xe9))))
  expect not is_link_name("é".repeat(128))
}

test "a name has only one spelling, so that two wants can't come to one link" {
  expect not is_link_name(system.decode_file_name([0xc3]) + system.decode_file_name([0xa9]))
}

type Generation = a | b | c | alias_of_a | gone

test "wants for one command are blamed just as order blames them" (generations: [Generation; 6]) {
  folders: List<Text> = ["/a", "/b", "/c"]
  for folder in folders { make_program("{folder}/cc") }
  make_link("/alias_of_a", "a")
  wants = List.filled_by(6, at => {
    Want { command: "cc", path: "/{generations[at]}/cc", line_number: at }
  })

  found = scan.survey(folders, scan.leads_of(wants))
  expected: List<List<Want>> = match plan.propose(found, folders, wants) {
    :order(_) => []
    :contradictions(groups) => groups.sorted_by(group => group[0].line_number)
  }

  expect expected == problems(found, wants).map(problem => match problem {
    :cannot_execute(want) | :bad_name(want) | :unreached(want) => copy [want][..]
    :contradiction(one, other) => copy [one, other][..]
  })
}
