// Shoots clips whose names begin alike, and compares each verdict with what became of the files
// that were really shot for the card's clips.
import ./helpers { xxh }
import ./paperwork { devices_of, listing_of, manifest_of, report_of, shoot_from }
import ./verdicts

table Scene | clip: Str {
  master    | "SC1"
  pickup    | "SC1_PU"
  again     | "SC1_PU_2"
  pull_back | "SC1_PULL"
  tenth     | "SC10"
}

// How a camera names the file of a clip. With `numbered`, only its `clip` says whose it is, and
// with `misnamed`, that has to outrank another clip's name.
type Naming = plain | dated | folder | in_scene_folder | numbered | misnamed

type Fate = copied | not_copied | unlisted

// A piece may have another file, which its listing lacks, and which only a `source` shows.
type Extra = mov | xml

data Piece { naming: Naming, fate: Fate, extra: Extra? }

// A clip is reported on each card that has a piece of it.
data Take { scene: Scene, on_a: Piece?, on_b: Piece? }

fn Take.pieces(self) -> List<(Text, Piece)> {
  var pieces = List<(Text, Piece)>()
  if @on_a is some(piece) { pieces.push(("A", piece)) }
  if @on_b is some(piece) { pieces.push(("B", piece)) }
  pieces
}

fn Take.path(self, naming: Naming) -> Text {
  match naming {
    :plain => "{@scene.clip}.mov"
    :dated => "clip/{@scene.clip}_260504.mov"
    :folder => "{@scene.clip}.RDC/001.R3D"
    :in_scene_folder => "{@scene.clip.cut('_').0}/{@scene.clip}.mov"
    :numbered => "{Int(@scene)}.MTS"
    :misnamed => "SC1_PU_2_{Int(@scene)}.mov"
  }
}

fn shoot_of(takes: [Take]) -> Shoot {
  // Each card has one file that's in no clip, so that it always has a listing.
  var listing: List<Text> = ["A,notes,5,{xxh(99)},", "B,notes,5,{xxh(99)},"]
  var manifest: List<Text> = ["V,notes,5,{xxh(99)},verified,"], report = List<Text>()
  for shot in takes {
    report.push("{shot.scene.clip},{shot.pieces().map(((card, _)) => card).join("+")}")
    for (card, piece) in shot.pieces() {
      if piece.extra is some(extra) {
        source = "{card}/{shot.scene.clip}_more.{extra.name}"
        manifest.push("V,{source},5,{xxh(98)},verified,{source}")
      }

      if piece.fate is :unlisted { continue }

      cells = "{shot.path(piece.naming)},5,{xxh(listing.size)}"
      clip = if piece.naming is :numbered | :misnamed { shot.scene.clip } else { "" }
      listing.push("{card},{cells},{clip}")
      if piece.fate is :copied { manifest.push("V,{card}/{cells},verified,") }
    }
  }

  shoot_from([
    listing_of(listing, more: "clip"),
    report_of(report),
    manifest_of(manifest, more: "source"),
    devices_of(["V,RAID"]),
  ])
}

test "a card passes just when every piece of its own clips is listed and copied" (
  drawn: List<Take>,
) {
  var takes = List<Take>()
  for shot in drawn {
    if not shot.pieces().is_empty() and takes.all(other => other.scene != shot.scene) {
      takes.push(shot)
    }
  }

  known = shoot_of(takes)
  for card in ["A", "B"] {
    own = takes.filter(shot => shot.pieces().any(((on, _)) => on == card))
    expect verdicts.judge(known, Name(card), 1).is_safe() == own.all(
      shot => shot.pieces().all(((_, piece)) => piece.fate is :copied and piece.extra is none)
    )
  }
}
