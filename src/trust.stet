// Decides how far to take each manifest's word that its copies were verified.
import ./backups { Status }
import ./hash_lists { is_hash_list }
import ./sheets { Sheet }

// `read_back` is for a hash list on a volume whose tool reads every copy back.
pub type Trust = as_written | read_back

pub table trusted_status(written: Status, trust: Trust) -> Status {
  :unverified | :read_back => :verified
  _           | _          => written
}

// `read_back` has the key of each volume whose tool reads every copy back.
pub fn weigh(manifests: [Sheet], read_back: Set<Text>) -> List<Trust> {
  claim result.size == manifests.size
  claim every at, manifest in manifests {
    if not is_hash_list(manifest.name) { result[at] is :as_written }
  }

  manifests.map(manifest => {
    is_read_back = is_hash_list(manifest.name)
      and hash_lists.owner_of(manifest.name) is some(volume)
      and read_back.has(volume.key)
    if is_read_back { Trust.read_back } else { Trust.as_written }
  })
}
