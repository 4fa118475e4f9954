// Gathers the rows that say that their own path, a file's or a folder's, failed or is missing.
import ./backups { Backup }
import ./records { Lost }
import ./sheets { Line }

// `backup` is the position of the one with the row's path, and `order` is the row's own.
pub data Loss { backup: Size, order: Int, status: Lost, line: Line, time: Moment? }

// Whether each of this backup's own losses is among them.
pub spec fn has_losses_of(losses: [Loss], position: Int, backup: Backup) -> Bool {
  every record in backup.records {
    if record.is_own_loss() {
      any loss in losses {
        loss.backup == position
          and loss.status == record.status()
          and loss.line == record.line
          and loss.time == record.time
      }
    }
  }
}

// Returns them in the order of their backups.
pub fn find_losses(backups: [Backup]) -> List<Loss> {
  claim every position, backup in backups { has_losses_of(result, position, backup) }

  var losses = List<Loss>()
  for position, backup in backups {
    for record in backup.records {
      :own(row) = record.kind else continue
      status = Lost.of(row.status) else continue
      losses.push(Loss {
        backup: position,
        order: row.order,
        status,
        line: record.line,
        time: record.time,
      })
    }
  }

  losses
}
