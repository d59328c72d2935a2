// Says what's inside a .git folder. Git needs each name there, whatever has the same contents.
pub const folder_name = ".git"

// How an entry lies to the outermost .git on its path.
pub type Place = outside | at | inside

// Returns the place of an entry with this name, in a folder that has this place.
pub fn Place.below(self, name: Str) -> Place {
  if self is not :outside { :inside } else if name == folder_name { :at } else { :outside }
}

// A folder that the user named can be in a .git folder by the path that they gave or by its real
// one, since either may hide it behind a link. Only the real one says where a `..` leads.
pub fn Place.of_named(given: Str, real: Str) -> Place {
  places = [given, real].map(path => {
    var place = Place.outside
    for name in path.split('/') {
      if name == ".." {
        place = :outside
      } else if name != "" and name != "." {
        place = place.below(name)
      }
    }

    place
  })

  if places.has(:inside) { :inside } else if places.has(:at) { :at } else { :outside }
}

expect Place.of_named(".", "/g/.git") == :at and Place.of_named("g/.git/./", "/store") == :at
expect Place.of_named(".git", "/g/.git/modules/m") == :inside
expect Place.of_named("g.git/.github", "/g.git/.github") == :outside
