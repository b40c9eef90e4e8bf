// A change as the page shows it, with names in place of account ids.
import fields
import server/backend { User }
import ../share/sizes { ChangeSize }
import ./access { Action }
import ./change { Change, Status }
import ./state { State }

// Which turn of which change someone was looking at. `turn` is 0 if it has no reviewer.
pub data Ticket { key id: Int, turn: Int }

pub fn Ticket.new(id: Int, change: Change) -> Ticket {
  Ticket { id, turn: change.turn?.number else 0 }
}

pub data Summary {
  key id: Int,
  ticket: Ticket,
  title: Text,
  link: Text?,
  size: ChangeSize,
  status: Status,
  author: Text,
  reviewer: Text?,
  entered_at: Moment,
  allowed: List<Action>,
  whom_to_ask: Text?,  // for an author who can't withdraw it themselves
}

pub Summary is fields.Fields

pub fn Summary.new(db: State, user: User, id: Int, change: Change) -> Summary {
  Summary {
    id,
    ticket: Ticket(id, change),
    title: change.title,
    link: change.link,
    size: change.size,
    status: change.status,
    author: db.name_of(change.author_id),
    reviewer: change.turn.map(turn => db.name_of(turn.reviewer_id)),
    entered_at: change.entered_at,
    allowed: Action.all.filter(action => access.refusal(user, change, action) is none),
    whom_to_ask: access.whom_to_ask(db, user, change),
  }
}
