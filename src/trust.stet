// Decides how far to take each manifest's word that its copies were verified.
import ./hash_lists { is_hash_list }
import ./names { Name }
import ./records { Status }
import ./sheets { Sheet }

pub type Trust =
  | as_written
  | read_back      // A hash list on a volume whose tool reads every copy back.
  | carried(Text)  // A hash list that's at this path too, so it may have come along with footage.

pub table trusted_status(written: Status, trust: Trust) -> Status {
  :unverified | :read_back  => :verified
  :verified   | :carried(_) => :unverified
  _           | _           => written
}

// Whether the manifest is a hash list, and another one has the same text.
pub spec fn is_in_two_places(manifests: [Sheet], at: Int) -> Bool {
  manifests.get(at) is some(list) and is_hash_list(list.name) and any position, other in manifests {
    position != at and is_hash_list(other.name) and other.text == list.text
  }
}

// `read_back` has the key of each volume whose tool reads every copy back.
pub fn weigh(manifests: [Sheet], read_back: Set<Text>) -> List<Trust> {
  claim result.size == manifests.size
  claim every at, manifest in manifests {
    (result[at] is :carried(_)) == is_in_two_places(manifests, at)
      and if not is_hash_list(manifest.name) { result[at] is :as_written }
  }

  claim every at, manifest in manifests {
    if result[at] is :read_back {
      hash_lists.owner_of(manifest.name) is some(volume) and read_back.has(volume.key)
    }
  }

  places = lists_by_text(manifests)
  var trusts = List<Trust>()
  for at, manifest in manifests {
    trusts.push(
      if not is_hash_list(manifest.name) {
        :as_written
      } else if places[manifest.text].first_where(other => other != at) is some(other) {
        :carried(manifests[other].name)
      } else if hash_lists.owner_of(manifest.name) is some(volume) and read_back.has(volume.key) {
        :read_back
      } else {
        :as_written
      }
    )
  }

  trusts
}

// Returns the positions of the hash lists that have each text, in order of path.
fn lists_by_text(manifests: [Sheet]) -> Map<Str, List<Size>> {
  claim every at, manifest in manifests {
    if is_hash_list(manifest.name) {
      result.get(manifest.text) is some(positions) and positions.has(at)
    }
  }

  claim every text, positions in result {
    every at in positions {
      manifests.get(at) is some(list) and is_hash_list(list.name) and list.text == text
    }
  }

  var places = Map<Str, List<Size>>()
  for at, manifest in manifests {
    if is_hash_list(manifest.name) { places.get_or_insert(manifest.text, []).push(at) }
  }

  paths = manifests.map(manifest => Name(manifest.name).key)
  for _, edit positions in places { positions.sort_by(at => paths[at][..]) }
  places
}
