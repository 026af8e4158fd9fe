import system { Disk, FakeDisk, Fs }
import unix { FileControl, FileInfo }
import ./disk
import ./fixtures { make_link, make_program }

with Fs, Disk, FileInfo, FileControl = FakeDisk.new()

type Index = Int where 0 <= it < 4

// There are two files, and four wanted commands. A pin is the link for one of those in /pins.
type Held = nothing | file(is_new: Bool) | pin(Index)
data Command { wants_new: Bool, in_a: Held, in_b: Held }

const orders: List<List<Text>> = [["/pins", "/a", "/b"], ["/pins", "/a", "/old", "/b"]]

fn path_of(is_new: Bool) -> Text {
  if is_new { "/store/new" } else { "/store/old" }
}

// Returns which commands get a link.
fn plan(commands: [Command]) -> List<Bool> {
  for is_new in [false, true] { make_program(path_of(is_new)) }
  var offered = disk.read_pin_folder("/pins"), wants = List<Want>()
  for at, command in commands {
    for (folder, held) in [("/a", command.in_a), ("/b", command.in_b)] {
      match held {
        :nothing => {}
        :file(is_new) => make_link("{folder}/c{at}", path_of(is_new))
        :pin(other) => make_link("{folder}/c{at}", "../pins/c{other}")
      }
    }

    wants.push(Want { command: "c{at}", path: path_of(command.wants_new), line_number: at })
    offered.links["c{at}"] = path_of(command.wants_new)
  }

  make_link("/old/c0", path_of(false))
  chosen = links(scan.survey([], scan.leads_of(wants)), orders, wants, offered)
  expect chosen.all((name, text) => offered.links[name] == text)
  wants.map(want => chosen.has(want.command))
}

// A plain model of the search, which knows nothing of disks or surveys.
fn is_met(commands: [Command], linked: [Bool], at: Size) -> Bool {
  Command { wants_new, in_a, in_b } = commands[at]
  in_old: Held = if at == 0 { :file(false) } else { :nothing }
  linked[at] or [[in_a, :nothing, in_b], [in_a, in_old, in_b]].all(bench => {
    files = bench.filter_map(held => match held {
      :file(is_new) => some(is_new)
      :pin(other) if linked[other] => some(commands[other].wants_new)
      else => none
    })

    files.first() == wants_new
  })
}

fn meets_all(commands: [Command], linked: [Bool]) -> Bool {
  List.filled_by(commands.size, at => is_met(commands, linked, at)).all(met => met)
}

fn has_circle(commands: [Command]) -> Bool {
  var left = List.filled_by(commands.size, at => Int(at))
  for _ in commands {
    left = left.filter(at => [commands[at].in_a, commands[at].in_b].any(held => {
      held is :pin(other) and other != at and left.has(other)
    }))
  }

  not left.is_empty()
}

fn check(commands: [Command]) {
  linked = plan(commands)
  expect meets_all(commands, linked)
  for at, has_link in linked {
    if not has_link { continue }
    var without = copy linked
    without[at] = false
    expect not meets_all(commands, without)
    if not has_circle(commands) { expect not is_met(commands, without, at) }
  }
}

test "every want is met, and each link is needed" (commands: [Command; 4]) { check(commands) }

test "every want is met, and each link is needed, in any chain or circle of copies" {
  (step, last) = (each(1, 3), each(Held.pin(0), :pin(1), :pin(2), :nothing, :file(true)))
  wants_new = [true, each(true, false), each(true, false), each(true, false)]
  has_own_copy = each(true, false)
  check(List.filled_by(4, at => Command {
    wants_new: wants_new[at],
    in_a: if at == 3 { last } else { :pin((at + step) % 4) },
    in_b: if has_own_copy { :file(wants_new[at]) } else { :nothing },
  }))
}
