// Asks Linux about one path at a time. Links and permissions are judged by the kernel, so ACLs and
// noexec mounts count. Only a failure that a shell's search would meet too becomes an answer. Any
// other, such as a failing disk, ends the survey.
//
// A function that's given `pins` answers for the disk as it will be once that folder is made.
part pin_folder, foresight

import file_details
import io
import system
import unix { FileInfo, Metadata }
import ./elf
import ./header { Header, Shebang }
import ./pathname { is_absolute, max_name_bytes, max_path_bytes }
import ./survey { Entry, FileId, FolderState, Target }

const max_links = 40  // Linux follows no more than this for one path.

// Only a folder that's there today, and can be searched, has an `id`.
pub data Listing { state: FolderState, id: FileId? = none, names: List<Text> = [] }

pub fn list_folder(folder: Str, pins: PinFolder? = none) -> Listing {
  match locate(folder, pins, follow: true) {
    :same_as(path) => list_folder_today(path)
    :pin_folder => Listing { state: :listed, names: (pins else never).links.keys() }
    :nowhere(:denied) => Listing { state: :denied }
    :nowhere(:unresolvable) => Listing { state: :unresolvable }
    else => Listing { state: :missing }
  }
}

fn list_folder_today(folder: Str) -> Listing {
  found = file_details.metadata(path_of(folder), follow: true) catch e {
    return match e.reason {
      :denied => Listing { state: :denied }
      :invalid => Listing { state: :unresolvable }
      else => fail e
    }
  }

  metadata = found else return Listing { state: :missing }
  if metadata.kind != :folder { return Listing { state: :not_folder } }
  if not may_execute(folder) { return Listing { state: :denied } }

  id = id_of(metadata)
  names = io.list_names(path_of(folder)) catch io.Error { reason: :denied, .. } {
    return Listing { state: :unlisted, id }
  }

  Listing { state: :listed, id, names }
}

pub fn entry_at(path: Str, pins: PinFolder? = none) -> Entry {
  Entry { path, links: links_from(path, pins), target: target_of(path, pins) }
}

pub fn read_header(path: Str, pins: PinFolder? = none) -> Header {
  :same_as(path_today) =
    locate(path, pins, follow: true) else fail io.error(path_of(path), :changed)
  file = open_if_allowed(path_today) else return :unreadable
  var start = List.filled(header.size, u8(0))
  count = file.read_at(0, edit start)
  if start.starts_with(elf.magic) { return elf.read_header(file, start[..count]) }

  found = header.parse(start[..count])
  :script(line) = found else return found

  // Only the file's own name counts, since a link named env may lead to a program such as busybox,
  // which goes by the name that it's started by.
  links_to_env =
    links_from(line.interpreter, pins).last() is some(last) and header.is_named_env(last)
  :script(Shebang { ..line, links_to_env })
}

pub fn join(folder: Str, name: Str) -> Text {
  if folder.ends_with("/") { "{folder}{name}" } else { "{folder}/{name}" }
}

fn open_if_allowed(path: Str) -> io.File? {
  file_details.open_regular_file(path_of(path)) catch io.Error { reason: :denied, .. } {
    // A link is also refused if the disk fails while it's examined, so try the file's own path.
    file_details.open_regular_file(path_of(io.real_path(path_of(path)))) catch e {
      if is_fault_of_path(e) { return none }
      fail e
    }
  }
}

fn target_of(path: Str, pins: PinFolder?) -> Target {
  match locate(path, pins, follow: true) {
    :same_as(path_today) => target_today(path_today)
    :nowhere(target) => target
    // A folder that isn't there yet has no inode, so its parent's stands in for it.
    :pin_folder | :pin(_) => match (pins else never).site {
      :existing(id) | :vacant(id, _) => :found(id, false, true)
    }
  }
}

fn target_today(path: Str) -> Target {
  found = file_details.metadata(path_of(path), follow: true) catch e { return target_after(e) }
  metadata = found else return :missing
  :found(id_of(metadata), metadata.kind == :file, may_execute(path))
}

fn target_after(failure: io.Error) -> Target {
  match failure.reason {
    :denied => :denied
    :invalid => :unresolvable
    else => fail failure
  }
}

fn id_of(metadata: Metadata) -> FileId { FileId { device: metadata.device, inode: metadata.inode } }

fn may_execute(path: Str) -> Bool {
  match FileInfo.check_access(path_of(path), :execute) {
    :done => true
    :failed(:denied) => false
    :failed(reason) => fail io.error(path_of(path), reason)
    :unsupported => fail io.error(path_of(path), :unsupported)
  }
}

// Returns where a path leads, a link at a time. A loop is shown once.
fn links_from(path: Str, pins: PinFolder?) -> List<Text> {
  var links = List<Text>(), current = Text(path)
  while links.size < max_links {
    target = match locate(current, pins, follow: false) {
      :same_as(path_today) => read_link(path_today) else break
      :pin(text) => text
      :pin_folder | :nowhere(_) => break
    }

    (parent, _) = split_last(current)
    next = if is_absolute(target) { target } else { join(parent, target) }
    current = with_real_parent(next, pins)

    is_repeat = current == path or links.has(current)
    links.push(current)
    if is_repeat { break }
  }

  links
}

// Returns none if the path isn't a link that this user may read. One in /proc may be seen, but not
// read.
fn read_link(path: Str) -> Text? {
  // With a final slash, the path names what's behind the link, but `metadata` ignores that.
  if path.ends_with("/") { return none }

  {
    if file_details.metadata(path_of(path), follow: false)?.kind != :link { return none }
    system.decode_file_name(file_details.link_target(path_of(path)))
  } catch e {
    if is_fault_of_path(e) { return none }
    fail e
  }
}

// A `..` can't just be cut out of the text, since the folder before it may be a link.
fn with_real_parent(path: Str, pins: PinFolder?) -> Text {
  (parent, name) = split_last(path)
  if name.is_empty() { return path }
  real_parent = match locate(parent, pins, follow: true) {
    :same_as(path_today) => io.real_path(path_of(path_today)) catch e {
      if is_fault_of_path(e) { return path }
      fail e
    }
    :pin_folder => (pins else never).real_path
    :pin(_) | :nowhere(_) => return path
  }

  join(real_parent, name)
}

// Whether it's the path that leads nowhere for this user, and not the disk that has failed.
fn is_fault_of_path(failure: io.Error) -> Bool {
  failure.reason is :missing | :not_folder | :denied | :invalid
}

// Returns a path's folder and its last name.
fn split_last(path: Str) -> (Str, Str) {
  at = path.find_last('/') else return (".", path)
  (path[..max(at, 1)], path[at + 1..])
}

// Search lists, links and scripts can name any file, and following them is this program's job.
fn path_of(path: Str) -> Path { system.any_path(path) }
