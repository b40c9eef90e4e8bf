// What authors and reviewers do to a change.
import server/backend { Tx }
import ../share/sizes { ChangeSize }
import ./change { Change, Link, Title }
import ./dealing
import ./state { State }

// `reviewer` is a name, or none if the change has to wait.
pub data Entered { id: Int, reviewer: Text? }

// This takes nothing that names a reviewer. Transactions run one at a time, so of two changes that
// arrive together, the second is dealt from the totals that the first has left.
export mutation enter(
  edit db: State,
  edit tx: Tx,
  title: Title,
  link: Link?,
  size: ChangeSize,
) -> Entered {
  id = db.changes.size() + 1
  db.changes.insert(id, Change { author_id: tx.user_id, title, link, size, entered_at: tx.now })
  dealing.settle(edit db, tx.now)
  Entered { id, reviewer: db.changes.get(id)?.turn.map(turn => db.name_of(turn.reviewer_id)) }
}
