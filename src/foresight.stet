// Follows a path as Linux will once a folder of links is made. The kernel can't be asked about
// that, so the path is walked a name at a time, and turned into one that it can be asked about.
part of disk

type Place =
  | same_as(Text)  // what today's disk has at this path
  | pin_folder
  | pin(text: Text)  // a link in that folder, which wasn't to be followed
  | nowhere(Target)

data Route { end: Place, meets_folder: Bool = false, last_pin: Text? = none }

// A folder on the way, by a path that has no links. While the walk is inside a pin folder that
// isn't there yet, `path` and `id` are its parent's.
data Position { path: Text, id: FileId?, is_inside: Bool = false }

type Sighting = folder(Position) | file(Text) | link(path: Text) | pin(text: Text) | nothing(Target)

// Returns the name of a link in this folder that the path leads through, even to nothing.
pub fn PinFolder.link_on(self, path: Str) -> Text? { @walk(path, follow: true).last_pin }

pub fn PinFolder.has_link_on(self, path: Str) -> Bool { @link_on(path) is not none }

// Whether the path will lead to this folder itself.
pub fn PinFolder.is_at(self, path: Str) -> Bool { @walk(path, follow: true).end is :pin_folder }

// With no `pins`, this is about today's disk. `follow` is whether to follow a link at the end.
fn locate(path: Str, pins: PinFolder?, follow: Bool) -> Place {
  claim if pins is none { succeeds and result == :same_as(path) }

  route = (pins else return :same_as(path)).walk(path, follow)

  // Any other path is left to the kernel, which knows more than the walk does, as about /proc.
  if route.meets_folder { route.end } else { :same_as(path) }
}

fn PinFolder.walk(self, path: Str, follow: Bool) -> Route {
  var route = Route { end: :nowhere(:unresolvable) }
  var here = Position { path: ".", id: none }, names_left = names_of(path), links_followed = 0
  if is_too_long(path) { return route }

  while names_left.pop() is some(name) {
    stops_at_link = names_left.is_empty() and not follow
    text = match @look_up(here, name) {
      :folder(next) => {
        here = next
        if here.is_inside { route.meets_folder = true }
        continue
      }
      :nothing(target) => return route.ending_at(:nowhere(target))
      :file(_) if not names_left.is_empty() => return route.ending_at(:nowhere(:missing))
      :file(file) => return route.ending_at(:same_as(file))
      :link(link) if stops_at_link => return route.ending_at(:same_as(link))
      :link(link) => read_link(link) else return route.ending_at(:nowhere(:denied))
      :pin(pinned) if stops_at_link => return route.ending_at(:pin(pinned))
      :pin(pinned) => {
        route.last_pin = name
        pinned
      }
    }

    if links_followed == max_links or is_too_long(text) { return route }
    links_followed += 1
    names_left.append(names_of(text))
  }

  route.ending_at(if here.is_inside { :pin_folder } else { :same_as(here.path) })
}

fn Route.ending_at(self, take end: Place) -> Route { Route { ..self, end } }

fn PinFolder.look_up(self, here: Position, name: Str) -> Sighting {
  if here.is_inside {
    match name {
      "" | "." => return :folder(here)
      ".." if @site is :vacant(_, _) => return :folder(Position { ..here, is_inside: false })
      ".." | "/" => {}
      _ if system.raw_name_bytes(name).size > max_name_bytes => return :nothing(:unresolvable)
      else => return :pin(@links.get(name) else return :nothing(:missing))
    }
  } else if @site is :vacant(parent, own_name) and here.id == parent and name == own_name {
    return :folder(Position { ..here, is_inside: true })
  }

  path: Text = match name {
    "/" => "/"
    "" | "." => here.path
    else => join(here.path, name)
  }

  found = file_details.metadata(path_of(path), follow: false) catch e {
    return :nothing(target_after(e))
  }

  metadata = found else return :nothing(:missing)
  id = id_of(metadata)
  match metadata.kind {
    :folder => :folder(Position { path, id, is_inside: @site == :existing(id) })
    :link => :link(path)
    else => :file(path)
  }
}

// Returns a path's names from last to first, and then where it starts, which is "/" or ".".
fn names_of(path: Str) -> List<Text> {
  var names = path.split('/').map(name => Text(name))
  names.reverse()
  names.push(if is_absolute(path) { "/" } else { "." })
  names
}

fn is_too_long(path: Str) -> Bool { system.raw_name_bytes(path).size > max_path_bytes }
