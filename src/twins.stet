// Groups the files that each row matches. They may have been listed with different algorithms, so
// one file can be in several groups.
import ./backups { Backup }
import ./contents { Content, Contents }
import ./lookalikes { Lookalikes }
import ./records { Record }

// `contents` has the position of each way in which the files were listed.
pub data Group { contents: List<Size>, files: Lookalikes }

pub type Twins { pub readonly groups: List<Group>, listed: Contents, by_row: Map<Content, Size> }

// `files` has the keys of the files that were listed with each content.
pub fn Twins.new(files: Map<Content, List<Text>>, backups: [Backup]) -> Twins {
  claim every group in result.groups {
    every key in group.files.by_ending {
      any _, keys in files { keys.has(key) }
    }
  }

  listed = Contents(files.keys())
  var by_row = Map<Content, Size>(), positions = Map<List<Size>, Size>()
  for backup in backups {
    for record in backup.records {
      :own(row) = record.kind else continue
      size = row.size else continue
      if by_row.has((size, row.checksums)) { continue }

      matched = listed.matching(size, row.checksums)
      if not matched.is_empty() {
        by_row[(size, row.checksums)] = positions.get_or_insert(matched, positions.size)
      }
    }
  }

  groups = positions.map((matched, _) => {
    Group { contents: matched, files: Lookalikes(matched.flat_map(at => files[listed.all[at]])) }
  })

  Twins { groups, listed, by_row }
}

// Returns a position in `groups`, or none if the row matches no file. It has to be one of the rows
// that these were made from.
pub fn Twins.group_of(self, record: Record) -> Size? {
  :own(row) = record.kind else return none
  @by_row.get((try row.size, row.checksums))
}

pub fn Twins.all_contents(self, group: Size, accepts: fn(Content) -> Bool) -> Bool {
  @groups[group].contents.all(at => accepts(@listed.all[at]))
}
