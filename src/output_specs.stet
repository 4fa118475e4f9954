// The terms in which claims say what's printed. A `has_…_line` is about one line, and a
// `tells_of_…` says that there's such a line for everything of one kind.
part of output

pub spec fn is_one_line(line: Text) -> Bool {
  every byte in line.bytes { byte >= ' ' }
}

// Whether the line gives this ruling on this card.
pub spec fn is_ruling(line: Text, card: Name, is_safe: Bool) -> Bool {
  printf.replace_control_chars(card.shown) returns _
    and line.bytes.starts_with(
      (if is_safe { "SAFE TO WIPE  " } else { "DO NOT WIPE   " }).bytes
        + printf.replace_control_chars(card.shown).bytes
        + ": ".bytes
    )
}

// A line that can't be taken for a ruling.
spec fn is_remark(line: Text) -> Bool { is_one_line(line) and not line.starts_with("SAFE") }

// Whether there's a line that says why this backup isn't a copy of the file.
pub spec fn has_fault_line(
  lines: [Text],
  backup: Backup,
  file: Original,
  standing: Standing,
) -> Bool {
  standing is :refused(fault, row)
    and fault_line(backup, file, fault, row) returns _
    and lines.has(fault_line(backup, file, fault, row))
}

pub spec fn has_gap_line(lines: [Text], gap: Gap, needed: Needed) -> Bool {
  gap_line(gap, needed) returns _ and lines.has(gap_line(gap, needed))
}

pub spec fn has_stray_line(lines: [Text], backup: Backup) -> Bool {
  stray_line(backup) returns _ and lines.has(stray_line(backup))
}

spec fn tells_of_tally(lines: [Text], shoot: Shoot, tally: Tally) -> Bool {
  every judged in tally.backups {
    if judged.standing is :refused(fault, _) and fault is not :renamed {
      shoot.backups.get(judged.backup) is some(backup)
        and has_fault_line(lines, backup, tally.file, judged.standing)
    }
  }
}

pub spec fn tells_of_verdict(lines: [Text], shoot: Shoot, verdict: Verdict) -> Bool {
  (every tally in verdict.files { tells_of_tally(lines, shoot, tally) })
    and every gap in verdict.gaps { has_gap_line(lines, gap, verdict.needed) }
}

pub spec fn tells_of_verdict_strays(lines: [Text], shoot: Shoot, verdict: Verdict) -> Bool {
  every tally in verdict.files {
    every position, backup in shoot.backups {
      if shoot.trails.is_stray(position, tally.file.path) { has_stray_line(lines, backup) }
    }
  }
}

// Whether there's a line for each failed or missing row that reaches no copy.
pub spec fn tells_of_unreached(lines: [Text], shoot: Shoot) -> Bool {
  every position, backup in shoot.backups {
    every record in backup.records {
      if record.kind is :own(row)
          and row.status is :failed | :missing
          and reaches_nothing(shoot, position, backup) {
        has_loss_line(lines, backup, row.status, record.line)
      }
    }
  }
}

spec fn has_loss_line(lines: [Text], backup: Backup, status: Status, row: Line) -> Bool {
  loss_line(backup, status, row) returns _ and lines.has(loss_line(backup, status, row))
}
