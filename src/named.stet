// The folders that the user named. One folder can be named several times, or by a link, or be
// inside another that's named.
import file_details
import io
import ./git
import ./tree { Identity, Stamp }

// A path from the command line, and the folder that it led to when it was opened.
pub data NamedFolder {
  path: Path,
  rank: Size,  // the path's position on the command line
  stamp: Stamp,
  real_path: Text,
  is_link: Bool,  // whether or not the path has a final slash
}

pub fn open(path: Path, rank: Size) -> (NamedFolder, io.Folder) {
  folder = io.Folder.open_to_read(path)
  named = NamedFolder {
    path,
    rank,
    stamp: Stamp.of(file_details.metadata_of(folder)),
    real_path: io.real_path(path),
    is_link: file_details.metadata(path, false)?.kind == :link,
  }

  (named, folder)
}

pub fn NamedFolder.git_place(self) -> git.Place { git.Place.of_named(@path.display(), @real_path) }

// What the whole command line says of one folder.
type Mentions { first_rank: Size, first_direct_name: Text? = none }

pub type NamedFolders {
  // Each comes after those that hold it, to be scanned as their part.
  pub readonly outermost_first: List<NamedFolder>,
  mentions: Map<Identity, Mentions>,
}

// Fails at the first path that can't be opened. It leaves none open, since a user can name more of
// one folder's subfolders than a program may have open files.
pub fn NamedFolders.of(paths: [Path]) -> NamedFolders {
  var all = List<NamedFolder>(), mentions = Map<Identity, Mentions>()
  for rank, path in paths {
    (named, _) = open(path, rank)
    edit so_far = mentions.get_or_insert(named.stamp.identity(), Mentions { first_rank: rank })
    if not named.is_link and so_far.first_direct_name is none {
      so_far.first_direct_name = path.display()
    }

    all.push(named)
  }

  prefixes = all.map(named => "{named.real_path.trim_suffix("/")}/")
  all.sort_by(named => {
    own = prefixes[named.rank]
    prefixes.count(outer => own != outer and own.starts_with(outer))
  })

  NamedFolders { outermost_first: all, mentions }
}

// Returns where the folder first is on the command line, if it's there.
pub fn NamedFolders.first_rank(self, folder: Identity) -> Size? {
  @mentions.get(folder)?.first_rank
}

// For a folder that's named by a link, returns its first name that's no link, or its real path.
pub fn NamedFolders.own_path(self, named: NamedFolder) -> Text? {
  if not named.is_link { return none }
  @mentions.get(named.stamp.identity())?.first_direct_name else named.real_path
}
