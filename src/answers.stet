// The whole answer for some cards. Its claims go from the shoot to the lines that are printed.
import ./copies { must_be_named }
import ./names { Name }
import ./output { has_fault_line, has_gap_line, has_stray_line, is_one_line, is_ruling }
import ./pieces { Gap, has_piece }
import ./shoot { Shoot }
import ./tallies { Needed }
import ./verdicts { may_be_wiped, must_pass }

pub data Answer { lines: List<Text>, is_safe: Bool }

pub spec fn tells_of_bad_backups(lines: [Text], shoot: Shoot, card: Name) -> Bool {
  every file in shoot.files_on(card) {
    every position, backup in shoot.backups {
      if shoot.trails.is_traced_to(position, file) and must_be_named(backup, file) {
        has_fault_line(lines, backup, file, copies.standing(backup, file, shoot.devices))
      }
    }
  }
}

pub spec fn tells_of_card_strays(lines: [Text], shoot: Shoot, card: Name) -> Bool {
  every file in shoot.files_on(card) {
    every position, backup in shoot.backups {
      if shoot.trails.is_stray(position, file.path) { has_stray_line(lines, backup) }
    }
  }
}

pub spec fn tells_of_missing_pieces(
  lines: [Text],
  shoot: Shoot,
  card: Name,
  needed: Needed,
) -> Bool {
  every clip in shoot.clips {
    every other in clip.cards {
      if clip.is_on(card) and not has_piece(shoot, clip, other) {
        any gap: Gap {
          gap.clip == clip and gap.card == other and has_gap_line(lines, gap, needed)
        }
      }
    }
  }
}

// Whether the lines give each card a ruling, and pass only cards that may be wiped.
pub spec fn has_rulings(lines: [Text], shoot: Shoot, cards: [Name], needed: Needed) -> Bool {
  (every line in lines { is_one_line(line) })
    and (every card in cards {
      any line in lines {
        is_ruling(line, card, true)
          or (is_ruling(line, card, false) and not must_pass(shoot, card, needed))
      }
    })
    and every line in lines {
      if line.starts_with("SAFE") {
        any card in cards {
          is_ruling(line, card, true) and may_be_wiped(shoot, card, needed)
        }
      }
    }
}

pub fn answer(shoot: Shoot, cards: [Name], needed: Needed) -> Answer {
  claim if result.is_safe {
    every card in cards { may_be_wiped(shoot, card, needed) }
  }

  claim if every card in cards { must_pass(shoot, card, needed) } { result.is_safe }
  claim every card in cards {
    if result.is_safe {
      any line in result.lines { is_ruling(line, card, true) }
    }
  }

  claim result.is_safe or any card in cards {
    any line in result.lines { is_ruling(line, card, false) }
  }

  claim has_rulings(result.lines, shoot, cards, needed)
  claim every card in cards { tells_of_bad_backups(result.lines, shoot, card) }
  claim every card in cards { tells_of_card_strays(result.lines, shoot, card) }
  claim every card in cards { tells_of_missing_pieces(result.lines, shoot, card, needed) }
  claim output.tells_of_unreached(result.lines, shoot)

  judged = cards.map(card => verdicts.judge(shoot, card, needed))
  lines = output.describe(shoot, judged)

  // Each bad backup has a fault in its file's tally, and each fault has a line.
  prove every verdict in judged { tells_of_bad_backups(lines, shoot, verdict.card) }

  // Each missing piece is a gap in its verdict, and each gap has a line.
  prove every verdict in judged { tells_of_missing_pieces(lines, shoot, verdict.card, needed) }

  Answer { lines, is_safe: judged.all(verdict => verdict.is_safe()) }
}

pub fn Answer.text(self) -> Text { @lines.join("\n") + "\n" }
