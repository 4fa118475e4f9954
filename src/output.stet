// Puts verdicts into words.
import printf
import ./backups { Backup }
import ./cards { Original }
import ./checksums { Checksum }
import ./copies { Fault, Standing }
import ./pieces { Gap }
import ./shoot { Shoot }
import ./tallies { Needed, Tally }
import ./verdicts { Verdict }

pub fn describe(shoot: Shoot, verdicts: [Verdict]) -> Text {
  var page = Page {}
  for verdict in verdicts { page.add_verdict(shoot, verdict) }
  page.add_strays(shoot, verdicts)

  safe = verdicts.count(verdict => verdict.is_safe())
  page.add(0, "{safe.with_commas()} of {verdicts.size.with_noun("card")} can be wiped.")
  page.text
}

type Page { text: Text = "" }

// Names come from files, so one with a line break or an escape mustn't be able to fake a verdict.
fn Page.add(edit self, depth: Size, line: Str) {
  @text.add("{"  ".repeat(depth)}{printf.replace_control_chars(line)}\n")
}

fn Page.add_verdict(edit self, shoot: Shoot, verdict: Verdict) {
  ruling = if verdict.is_safe() { "SAFE TO WIPE" } else { "DO NOT WIPE " }
  @add(0, "{ruling}  {verdict.card.shown}: {summary(verdict)}")
  for tally in verdict.files { @add_file(shoot, tally, verdict.needed) }
  for gap in verdict.gaps { @add_gap(gap, verdict.needed) }

  if not verdict.is_reported {
    @add(1, "no camera report has this card, so its clips weren't checked against one")
  }

  @add(0, "")
}

fn summary(verdict: Verdict) -> Text {
  if verdict.files.is_empty() { return "no listing has this card" }

  files = verdict.files.size.with_noun("file")
  copies = verdict.needed.with_noun("copy", "copies")
  short = verdict.files.count(tally => not tally.is_enough(verdict.needed))
  about_files = if short == 0 {
    "{files} with at least {copies}"
  } else {
    "{short.with_commas()} of {files} short of {copies}"
  }

  if verdict.gaps.is_empty() { return about_files }

  "{verdict.gaps.size.with_noun("gap")} in its clips; {about_files}"
}

// A file that falls short is shown with all of its backups. Any other is shown only if some of its
// backups are worrying, and with just those.
fn Page.add_file(edit self, shoot: Shoot, tally: Tally, needed: Needed) {
  is_enough = tally.is_enough(needed)
  if is_enough and not tally.backups.any(judged => is_worrying(judged.standing)) { return }

  count = tally.devices.size.with_noun("copy", "copies")
  outcome = if is_enough { "which is enough" } else { "and needs {needed}" }
  @add(1, "{tally.file.path.shown} has {count}, {outcome}")
  if tally.file.checksum is none {
    @add(2, "its listing has no checksum, so no copy can match it")
  }

  var counted = Set<Text>()
  for judged in tally.backups {
    if is_enough and not is_worrying(judged.standing) { continue }

    place = place_of(shoot.backups[judged.backup])
    match judged.standing {
      :refused(fault, line) => @add(2, "{place} {explain(fault, tally.file)} ({line.text()})")
      :counts(device) => if counted.add(device.key) {
        @add(2, "{place} counts, on {device.shown}")
      } else {
        @add(2, "{place} is on {device.shown} too, so it adds nothing")
      }
    }
  }
}

// A renamed backup is judged again under its new name.
fn is_worrying(standing: Standing) -> Bool {
  standing is :refused(fault, _) and fault is not :renamed
}

fn Page.add_gap(edit self, gap: Gap, needed: Needed) {
  card = gap.card.shown
  problem = match gap.lack {
    :listing => "is missing its piece on {card}: no listing has that card"
    :footage => "is missing its piece on {card}: that card's listing has no footage for it"
    :copies(_) => "has a piece on {card} that's short of {needed.with_noun("copy", "copies")}"
  }

  @add(1, "clip {gap.clip.name.shown} {problem} ({gap.clip.line.text()})")
  if gap.lack is :copies(paths) {
    for path in paths { @add(2, "{card}/{path.shown}") }
  }
}

fn Page.add_strays(edit self, shoot: Shoot, verdicts: [Verdict]) {
  paths = verdicts.flat_map(verdict => verdict.files.map(tally => tally.file.path))
  strays = shoot.trails.strays_named_like(paths)
  if strays.is_empty() { return }

  @add(0, "These backups are named like files on these cards, but match none and don't count:")
  for position in strays {
    backup = shoot.backups[position]
    rows = backup.current_records().map(record => "{record.status.name} at {record.line.text()}")
    @add(1, "{place_of(backup)} ({rows.join(", ")})")
  }

  @add(0, "")
}

fn place_of(backup: Backup) -> Text { "{backup.volume.shown}:{backup.path.shown}" }

fn explain(fault: Fault, file: Original) -> Text {
  match fault {
    :missing => "was found to be missing"
    :renamed => "was renamed"
    :wrong_size(size) =>
      "disagrees: it has {size.with_noun("byte")}, and the card has {file.size.with_commas()}"
    :wrong_checksum(checksum) =>
      "disagrees: it has {checksum.text()}, and the card has {checksum_text(file.checksum)}"
    :failed => "failed its verification"
    :never_verified => "was never verified"
    :not_comparable => "has no checksum to compare with the card's"
    :unlisted_volume => "is on a volume that the device list doesn't have"
    :on_camera_card => "is on a camera card"
  }
}

fn checksum_text(checksum: Checksum?) -> Text {
  if checksum is some(known) { known.text() } else { "no checksum" }
}
