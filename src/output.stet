// Puts verdicts into words. The terms that its claims use are in output_specs.stet.
import printf
import ./backups { Backup }
import ./cards { Original }
import ./checksums { Algorithm }
import ./copies { Fault, Standing }
import ./names { Name }
import ./omissions { Omission }
import ./pieces { Gap }
import ./records { Status }
import ./sheets { Line }
import ./shoot { Shoot }
import ./tallies { Needed, Tally }
import ./unreached { reaches_nothing }
import ./verdicts { Verdict }

part output_specs

pub fn describe(shoot: Shoot, verdicts: [Verdict]) -> List<Text> {
  claim every line in result { is_one_line(line) }
  claim every verdict in verdicts {
    any line in result { is_ruling(line, verdict.card, verdict.is_safe()) }
  }

  claim every line in result {
    if line.starts_with("SAFE") {
      any verdict in verdicts { verdict.is_safe() and is_ruling(line, verdict.card, true) }
    }
  }

  claim every verdict in verdicts { tells_of_verdict(result, shoot, verdict) }
  claim every verdict in verdicts { tells_of_verdict_strays(result, shoot, verdict) }
  claim tells_of_unreached(result, shoot)

  var lines = List<Text>()
  for at, verdict in verdicts {
    invariant every done in verdicts[..at] { tells_of_verdict(lines, shoot, done) }

    lines.append(verdict_lines(shoot, verdict))
  }

  lines.append(stray_lines(shoot, verdicts))
  lines.append(unreached_lines(shoot))

  lines.push(total_line(verdicts.count(verdict => verdict.is_safe()), verdicts.size))
  lines
}

// Names come from files, so one with a line break or an escape mustn't be able to fake a verdict.
fn indented(depth: Depth, line: Str) -> Text {
  claim is_remark(result)

  "{"  ".repeat(depth)}{printf.replace_control_chars(line)}"
}

type Depth = Int where 1 <= it <= 2

fn total_line(safe: Size, cards: Size) -> Text {
  claim is_remark(result)

  "{safe.with_commas()} of {cards.with_noun("card")} can be wiped."
}

fn ruling_line(verdict: Verdict) -> Text {
  claim is_one_line(result) and is_ruling(result, verdict.card, verdict.is_safe())
  claim result.starts_with("SAFE") == verdict.is_safe()

  ruling = if verdict.is_safe() { "SAFE TO WIPE" } else { "DO NOT WIPE " }
  card = printf.replace_control_chars(verdict.card.shown)
  "{ruling}  {card}: {printf.replace_control_chars(summary(verdict))}"
}

fn verdict_lines(shoot: Shoot, verdict: Verdict) -> List<Text> {
  claim result.has(ruling_line(verdict))
  claim every line in result { line == ruling_line(verdict) or is_remark(line) }
  claim tells_of_verdict(result, shoot, verdict)
  claim if verdict.is_safe() {
    result.get(0) == ruling_line(verdict) and result.get(1) == counted_line(shoot, verdict)
  }

  var lines: List<Text> = [ruling_line(verdict)]
  if verdict.is_safe() { lines.push(counted_line(shoot, verdict)) }

  for at, tally in verdict.files {
    invariant every done in verdict.files[..at] { tells_of_tally(lines, shoot, done) }

    lines.append(file_lines(shoot, tally, verdict.needed))
  }

  for at, gap in verdict.gaps {
    invariant every tally in verdict.files { tells_of_tally(lines, shoot, tally) }
    invariant every done in verdict.gaps[..at] { has_gap_line(lines, done, verdict.needed) }

    lines.append(gap_lines(gap, verdict.needed))
  }

  lines.append(omission_lines(shoot, verdict.omissions))
  if not verdict.is_reported {
    lines.push(
      indented(1, "no camera report has this card, so its clips weren't checked against one")
    )
  }

  lines.push("")
  lines
}

// A misspelled device counts as another one, and this is where the wrangler can see that.
fn counted_line(shoot: Shoot, verdict: Verdict) -> Text {
  claim is_remark(result)

  parts = verdict.counted.map(count => {
    "{shoot.devices.spelling(count.device)} ({count.files.with_noun("file")})"
  })

  indented(1, "counted on {parts.join(", ")}")
}

fn summary(verdict: Verdict) -> Text {
  if verdict.files.is_empty() { return "no listing has this card" }

  files = verdict.files.size.with_noun("file")
  copies = verdict.needed.with_noun("copy", "copies")
  short = verdict.files.count(tally => not tally.is_enough(verdict.needed))
  about_files = if short == 0 {
    "{files} with at least {copies}"
  } else {
    "{short.with_commas()} of {files} short of {copies}"
  }

  var parts = List<Text>()
  if not verdict.omissions.is_empty() {
    parts.push("{verdict.omissions.size.with_noun("file")} missing from its listing")
  }

  if not verdict.gaps.is_empty() {
    parts.push("{verdict.gaps.size.with_noun("gap")} in its clips")
  }

  parts.push(about_files)
  parts.join("; ")
}

// A file that falls short is shown with all of its backups. Any other is shown only if some of its
// backups are worrying, and with just those.
fn file_lines(shoot: Shoot, tally: Tally, needed: Needed) -> List<Text> {
  claim every line in result { is_remark(line) }
  claim tells_of_tally(result, shoot, tally)

  is_enough = tally.is_enough(needed)
  if is_enough and not tally.backups.any(judged => is_worrying(judged.standing)) { return [] }

  count = tally.devices.size.with_noun("copy", "copies")
  outcome = if is_enough { "which is enough" } else { "and needs {needed}" }
  var lines: List<Text> = [indented(1, "{tally.file.path.shown} has {count}, {outcome}")]
  if tally.file.checksums.is_empty() {
    lines.push(indented(2, "its listing has no checksum, so no copy can match it"))
  }

  var counted = Set<Text>()
  for judged in tally.backups {
    if is_enough and not is_worrying(judged.standing) { continue }

    backup = shoot.backups[judged.backup]
    lines.push(match judged.standing {
      :refused(fault, row) => fault_line(backup, tally.file, fault, row)
      :counts(device) => if counted.add(device.key) {
        indented(2, "{place_of(backup)} counts, on {device.shown}")
      } else {
        indented(2, "{place_of(backup)} is on {device.shown} too, so it adds nothing")
      }
    })
  }

  lines
}

// A renamed backup is judged again under its new name.
fn is_worrying(standing: Standing) -> Bool {
  standing is :refused(fault, _) and fault is not :renamed
}

fn fault_line(backup: Backup, file: Original, fault: Fault, row: Line) -> Text {
  indented(2, "{place_of(backup)} {explain(fault, file)} ({row.text()})")
}

fn gap_lines(gap: Gap, needed: Needed) -> List<Text> {
  claim every line in result { is_remark(line) }
  claim has_gap_line(result, gap, needed)

  var lines: List<Text> = [gap_line(gap, needed)]
  if gap.lack is :copies(paths) {
    for path in paths { lines.push(indented(2, "{gap.card.shown}/{path.shown}")) }
  }

  lines
}

fn gap_line(gap: Gap, needed: Needed) -> Text {
  card = gap.card.shown
  problem = match gap.lack {
    :listing => "is missing its piece on {card}: no listing has that card"
    :footage => "is missing its piece on {card}: that card's listing has no footage for it"
    :copies(_) => "has a piece on {card} that's short of {needed.with_noun("copy", "copies")}"
  }

  indented(1, "clip {gap.clip.name.shown} {problem} ({gap.clip.line.text()})")
}

fn omission_lines(shoot: Shoot, omissions: [Omission]) -> List<Text> {
  claim every line in result { is_remark(line) }

  omissions.map(omission => {
    evidence =
      "{place_of(shoot.backups[omission.backup])} was copied from it ({omission.line.text()})"
    indented(1, "{omission.source.shown} isn't in the listing, but {evidence}")
  })
}

fn stray_lines(shoot: Shoot, verdicts: [Verdict]) -> List<Text> {
  claim every line in result { is_remark(line) }
  claim every verdict in verdicts { tells_of_verdict_strays(result, shoot, verdict) }

  paths = verdicts.flat_map(verdict => verdict.files.map(tally => tally.file.path))
  strays = shoot.trails.strays_named_like(paths)
  prove every verdict in verdicts {
    every tally in verdict.files { paths.has(tally.file.path) }
  }

  if strays.is_empty() { return [] }

  var lines: List<Text> = [
    "These backups are named like files on these cards, but match none and don't count:",
  ]
  for at, position in strays {
    invariant every done in strays[..at] {
      shoot.backups.get(done) is some(backup) and has_stray_line(lines, backup)
    }

    lines.push(stray_line(shoot.backups[position]))
  }

  lines.push("")
  lines
}

fn stray_line(backup: Backup) -> Text {
  rows = backup.current_records().map(record => "{record.word()} at {record.line.text()}")
  indented(1, "{place_of(backup)} ({rows.join(", ")})")
}

fn unreached_lines(shoot: Shoot) -> List<Text> {
  claim every line in result { is_remark(line) }
  claim tells_of_unreached(result, shoot)

  rows = unreached.find_unreached(shoot)
  if rows.is_empty() { return [] }

  var lines: List<Text> = ["These rows say that something failed or is missing, but reach no copy:"]
  for at, row in rows {
    invariant every done in rows[..at] {
      shoot.backups.get(done.backup) is some(backup)
        and has_loss_line(lines, backup, done.status, done.line)
    }

    lines.push(loss_line(shoot.backups[row.backup], row.status, row.line))
  }

  lines.push("")
  lines
}

fn loss_line(backup: Backup, status: Status, row: Line) -> Text {
  indented(1, "{place_of(backup)} ({status.name} at {row.text()})")
}

fn place_of(backup: Backup) -> Text { "{backup.volume.shown}:{backup.path.shown}" }

fn explain(fault: Fault, file: Original) -> Text {
  match fault {
    :missing => "was found to be missing"
    :renamed => "was renamed"
    :wrong_size(size) =>
      "disagrees: it has {size.with_noun("byte")}, and the card has {file.size.with_commas()}"
    :wrong_checksum(copied, original) =>
      "disagrees: it has {copied.text()}, and the card has {original.text()}"
    :failed => "failed its verification"
    :never_verified => "was never verified"
    :carried(path) => "was never verified: its list is also at {path}"
    :not_comparable => "has no checksum to compare with the card's"
    :other_algorithms(copied) => {
      original = checksums.algorithms_of(file.checksums)
      "has only {algorithms_text(copied)}, and the card has only {algorithms_text(original)}"
    }
    :unlisted_volume => "is on a volume that the device list doesn't have"
    :on_camera_card => "is on a camera card"
  }
}

fn algorithms_text(algorithms: [Algorithm]) -> Text {
  algorithms.map(algorithm => algorithm.name).join("+")
}
