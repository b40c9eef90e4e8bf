// One person's own work: what they have to review, what they're waiting for, and how they stand.
import time { Date }
import server/backend { Now, User }
import ./access
import ./calendar
import ./card { Card, CardMaker }
import ./fair
import ./ledger
import ./pauses
import ./promises
import ./state { State }

// The figures are in points.
pub data Desk {
  share: F64,
  taken: F64,
  excused: F64,
  standing: F64,
  is_on_rota: Bool,
  away_through: Date?,
  is_day_off: Bool,
  leave_ahead: Date?,  // The first day of the leave that they're winding down for.
  is_paused: Bool,
  pause_refusal: Text?,
  to_review: List<Card>,
  authored: List<Card>,
}

export query mine(user: User, db: State, now: Now) -> Desk {
  claim if succeeds {
    promises.ends_leave(db.absences, user.id, calendar.day_at(db.zone, now), result.away_through)
  }

  today = calendar.day_at(db.zone, now)
  var desk = Desk {
    share: fair.to_points(ledger.share_of(db, user.id)),
    taken: fair.to_points(ledger.taken_by(db, user.id)),
    excused: fair.to_points(ledger.excused_of(db, user.id)),
    standing: fair.to_points(ledger.standing(db, user.id)),
    is_on_rota: access.own_teammate(db, user).is_on_rota,
    away_through: calendar.away_through(db, user.id, today),
    is_day_off: calendar.is_day_off(db, user.id, today),
    leave_ahead: calendar.leave_ahead(db, user.id, today),
    is_paused: calendar.is_paused(db, user.id, today),
    pause_refusal: pauses.refusal(db, user.id, today),
    to_review: [],
    authored: [],
  }

  var cards = CardMaker(today)
  for (id, change) in db.changes.all_by(it => it.open).to_list() {
    if change.reviewer_id() == user.id { desk.to_review.push(cards.card(db, user, id, change)) }
    if change.author_id == user.id { desk.authored.push(cards.card(db, user, id, change)) }
  }

  desk
}
