// What was found in the lab's folders, and which copy of a command wins. Nothing here looks at the
// disk, so any order of folders can be tried against a survey.
import ./header { Header }

// Two paths lead to one file exactly when these are equal, however they're spelled or linked.
pub data FileId { device: Int, inode: Int }

// What's at the end of a path, once its links are followed.
pub type Target =
  | found(id: FileId, is_regular: Bool, may_execute: Bool)
  | missing
  | unresolvable  // the links form a loop, or a name is too long
  | denied        // a folder on the way can't be entered

// `links` is where the path leads, a link at a time. It's empty if the path isn't a link.
pub data Entry { path: Text, links: List<Text> = [], target: Target }

// What each folder has under one command's name, by the folder's path.
pub data Copies { by_folder: Map<Text, Entry> = Map() }

// A folder that can be entered but not listed is `unlisted`. Its commands still run.
pub type FolderState = listed | unlisted | missing | not_folder | unresolvable | denied

// Something that a survey has to cover.
pub type Lead = command(Text) | path(Text)

pub type Survey {
  pub readonly folders: Map<Text, FolderState>,
  pub readonly folder_ids: Map<Text, FileId>,  // tells which entries lead to one folder
  pub readonly commands: Map<Text, Copies>,
  pub readonly paths: Map<Text, Entry>,  // files that are named by path, and not searched for
  pub readonly headers: Map<FileId, Header>,
}
  // A survey is closed: every executable entry has a header, and all that a header names is here
  // too.
  claim has_headers(@commands, @paths, @headers)
  claim every _, header in @headers { has_interpreters(@commands, @paths, header) }

// The part that an entry plays on one search list.
pub type Role = wins | hidden | same_file_as(Text) | skipped

pub spec fn has_header(headers: Map<FileId, Header>, target: Target) -> Bool {
  if target is :found(id, true, true) { headers.has(id) }
}

pub spec fn has_headers(
  commands: Map<Text, Copies>,
  paths: Map<Text, Entry>,
  headers: Map<FileId, Header>,
) -> Bool {
  every _, copies in commands {
    every _, entry in copies.by_folder { has_header(headers, entry.target) }
  } and every _, entry in paths { has_header(headers, entry.target) }
}

pub spec fn has_interpreters(
  commands: Map<Text, Copies>,
  paths: Map<Text, Entry>,
  header: Header,
) -> Bool {
  if header is :script(shebang) {
    paths.has(shebang.interpreter) and match shebang.env_command() {
      some(:search(name)) => commands.has(name)
      some(:path(path)) => paths.has(path)
      some(:script_itself | :unclear) | none => true
    }
  } else if header is :program(some(loader)) {
    paths.has(loader)
  } else {
    true
  }
}

pub spec fn covers(commands: Map<Text, Copies>, paths: Map<Text, Entry>, lead: Lead) -> Bool {
  match lead {
    :command(name) => commands.has(name)
    :path(path) => paths.has(path)
  }
}

pub spec fn have_same_commands(one: Survey, other: Survey) -> Bool {
  every name: Text { one.commands.has(name) == other.commands.has(name) }
}

pub fn Survey.new(
  take folders: Map<Text, FolderState>,
  take folder_ids: Map<Text, FileId>,
  take commands: Map<Text, Copies>,
  take paths: Map<Text, Entry>,
  take headers: Map<FileId, Header>,
) -> Survey {
  proved require has_headers(commands, paths, headers)
  proved require every _, header in headers { has_interpreters(commands, paths, header) }

  Survey { folders, folder_ids, commands, paths, headers }
}

// Returns the file, if a search would stop at it.
pub fn Target.executable(self) -> FileId? {
  claim every id: FileId { (result == id) == (self == Target.found(id, true, true)) }

  if self is :found(id, true, true) { id } else { none }
}

pub fn Entry.executable(self) -> FileId? { @target.executable() }

pub fn Copies.executable_in(self, folder: Str) -> FileId? {
  claim every id: FileId {
    (result == id) == (@by_folder.get(folder)?.target == Target.found(id, true, true))
  }

  (try @by_folder.get(folder)).executable()
}

// Returns the position of the folder whose copy wins.
pub fn Copies.find_winner(self, folders: [Text]) -> Size? {
  // A broken link, or a file without execute permission, never wins.
  claim if result is some(at) {
    at < folders.size
      and @by_folder.get(folders[at]) is some(entry)
      and entry.target is :found(_, is_regular, may_execute)
      and is_regular
      and may_execute
  }

  // No executable file is passed over.
  claim every at in 0..(result else folders.size) {
    not (@by_folder.get(folders[at]) is some(entry) and entry.target is :found(_, true, true))
  }

  folders.find_where(folder => @executable_in(folder) is not none)
}

pub fn Copies.winner(self, folders: [Text]) -> read Entry? {
  claim if @find_winner(folders) is some(at) {
    result == @by_folder.get(folders[at])
  } else {
    result is none
  }

  @by_folder.get(folders[try @find_winner(folders)])
}

pub fn Copies.winning_file(self, folders: [Text]) -> FileId? {
  // This is the file that `winner` shows.
  claim result == @winner(folders)?.executable()

  @executable_in(folders[try @find_winner(folders)])
}

// What a search could stop at, in the order that it's met, with no paths. A second path to a file
// adds nothing. A loop of links is here because it ends env's search.
pub spec fn Copies.files_met(self, folders: [Text]) -> [Target] {
  last = folders.last() else return []
  earlier = @files_met(folders[..folders.size - 1])
  entry = @by_folder.get(last) else return earlier
  can_stop = entry.target is :found(_, true, true) | :unresolvable
  if can_stop and not earlier.has(entry.target) { earlier + [entry.target] } else { earlier }
}

pub fn Copies.hides_a_copy(self, folders: [Text]) -> Bool {
  // There's a conflict exactly when two folders have different executable files.
  claim result == any one in folders {
    any other in folders {
      @executable_in(one) is some(first)
        and @executable_in(other) is some(second)
        and first != second
    }
  }

  winner = @winning_file(folders) else return false
  folders.any(folder => @executable_in(folder) is some(id) and id != winner)
}

// Returns the role of the entry in `folders[at]`, or none if that folder has none.
pub fn Copies.role(self, folders: [Text], at: Size) -> Role? {
  require at < folders.size

  spec file = @executable_in(folders[at])
  claim (result is none) == not @by_folder.has(folders[at])
  claim (result == :skipped) == (@by_folder.has(folders[at]) and file is none)
  claim (result == :wins) == (@find_winner(folders) == at)

  // Another path to the winning file is no conflict, and any other executable file is hidden at the
  // first path to it.
  claim (result == :hidden)
    == (file is not none
      and file != @winning_file(folders)
      and every earlier in 0..at { @executable_in(folders[earlier]) != file })

  // `same` is only said of the same file, and names an earlier path to it.
  claim if result is :same_file_as(path) {
    file is not none and any earlier in 0..at {
      @executable_in(folders[earlier]) == file and @by_folder[folders[earlier]].path == path
    }
  }

  entry = try @by_folder.get(folders[at])
  id = entry.executable() else return :skipped
  if folders[..at].first_where(folder => @executable_in(folder) == id) is some(earlier) {
    return :same_file_as(@by_folder[earlier].path)
  }

  if @find_winner(folders) == at { :wins } else { :hidden }
}

// No executable file goes unmentioned: each one either wins or is called hidden, at just one path.
pub proof fn each_file_wins_or_is_hidden(copies: Copies, folders: [Text], at: Size, file: FileId) {
  require at < folders.size, copies.executable_in(folders[at]) == file

  claim any first in 0..=at {
    copies.executable_in(folders[first]) == file
      and copies.role(folders, first) is some(:wins | :hidden)
  }

  claim every later in at + 1..folders.size {
    if copies.executable_in(folders[later]) == file {
      copies.role(folders, later) is some(:same_file_as(_))
    }
  }
}
