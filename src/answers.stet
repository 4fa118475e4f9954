// The whole answer for some cards. Its claims go from the shoot to the lines that are printed.
import ./copies { must_be_named }
import ./names { Name }
import ./output { names_backup, names_gap, names_stray }
import ./pieces { Gap, has_piece }
import ./shoot { Shoot }
import ./tallies { Needed }
import ./verdicts

pub data Answer { lines: List<Text>, is_safe: Bool }

pub spec fn names_bad_backups(lines: [Text], shoot: Shoot, card: Name) -> Bool {
  every file in shoot.files_on(card) {
    every position, backup in shoot.backups {
      if shoot.trails.is_traced_to(position, file) and must_be_named(backup, file) {
        names_backup(lines, backup, file, copies.standing(backup, file, shoot.devices))
      }
    }
  }
}

pub spec fn names_strays(lines: [Text], shoot: Shoot, card: Name) -> Bool {
  every file in shoot.files_on(card) {
    every position, backup in shoot.backups {
      if shoot.trails.is_stray(position, file.path) { names_stray(lines, backup) }
    }
  }
}

pub spec fn names_gaps(lines: [Text], shoot: Shoot, card: Name, needed: Needed) -> Bool {
  every clip in shoot.clips {
    every other in clip.cards {
      if clip.is_on(card) and not has_piece(shoot, clip, other) {
        any gap: Gap {
          gap.clip == clip and gap.card == other and names_gap(lines, gap, needed)
        }
      }
    }
  }
}

pub fn answer(shoot: Shoot, cards: [Name], needed: Needed) -> Answer {
  claim every card in cards { names_bad_backups(result.lines, shoot, card) }
  claim every card in cards { names_strays(result.lines, shoot, card) }
  claim every card in cards { names_gaps(result.lines, shoot, card, needed) }

  judged = cards.map(card => verdicts.judge(shoot, card, needed))
  Answer {
    lines: output.describe(shoot, judged),
    is_safe: judged.all(verdict => verdict.is_safe()),
  }
}

pub fn Answer.text(self) -> Text { @lines.join("\n") + "\n" }
