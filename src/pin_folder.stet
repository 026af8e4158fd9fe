// Examines the folder that `pin` is to fill with links.
part of disk

// A folder that isn't there yet is known by the one that it will be made in.
pub type Site = existing(FileId) | vacant(parent: FileId, name: Text)

// `links` has each link's text, by its name.
pub data PinFolder { real_path: Text, site: Site, links: Map<Text, Text> = Map() }

pub type Unfit =
  | empty_path
  | has_colon
  | no_parent
  | unusable  // it can't be listed and entered
  | holds(name: Text)
  | behind_own_link  // replacing that link would take the folder away

pub data UnfitFolder { path: Text, reason: Unfit }

pub fn read_pin_folder(path: Str) -> PinFolder {
  find_pin_folder(path) catch Unfit(reason) { fail UnfitFolder { path, reason } }
}

// Puts the working folder before a relative path.
pub fn absolute(path: Str) -> Text {
  if is_absolute(path) { path } else { join(io.real_path(path_of(".")), path) }
}

fn find_pin_folder(path: Str) -> PinFolder {
  if path.is_empty() { fail Unfit.empty_path }
  if path.has(':') { fail Unfit.has_colon }

  listing = list_folder_today(path)
  if listing.state is :missing { return vacant_folder(path) }
  if listing.state is not :listed { fail Unfit.unusable }
  :found(id, _, _) = target_today(path) else fail Unfit.unusable

  var folder = PinFolder { real_path: io.real_path(path_of(path)), site: :existing(id) }
  for name in listing.names {
    folder.links[name] = read_link(join(path, name)) else fail Unfit.holds(name)
  }

  if folder.has_link_on(path) { fail Unfit.behind_own_link }
  folder
}

fn vacant_folder(path: Str) -> PinFolder {
  var bare = path
  while bare.strip_suffix("/") is some(shorter) { bare = shorter }

  // A broken link takes up the name, and so does a file that's named with a final slash.
  if file_details.metadata(path_of(bare), follow: false) is not none { fail Unfit.unusable }

  (parent, name) = split_last(bare)
  metadata = file_details.metadata(path_of(parent), follow: true) else fail Unfit.no_parent
  if metadata.kind != :folder { fail Unfit.no_parent }

  real_path = join(io.real_path(path_of(parent)), name)
  PinFolder { real_path, site: :vacant(id_of(metadata), name) }
}
