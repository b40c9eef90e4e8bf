// Who can take a change, and which of them are eligible for it.
import time { Date }
import ../share/delays { max_delayed }
import ./calendar
import ./change { Change, Division }
import ./promises { is_eligible, leaves_nobody_out }
import ./state { State }

// Everyone who is present and eligible, in the order that they were invited.
pub fn eligible_for(db: State, change: Change, today: Date) -> List<Text> {
  claim every id: Text { result.has(id) == is_eligible(db, id, change, today) }
  claim leaves_nobody_out(db, change, Division { day: today, sharer_ids: result })

  // Winding down never makes a change wait.
  claim result.is_empty() == every id: Text { not promises.can_take(db, id, change, today) }

  takers = db.teammates.all().keys().filter(id => can_take(db, id, change, today))
  preferred = takers.filter(id => not is_winding_down_for(db, id, change, today))
  prove every id: Text { takers.has(id) == promises.can_take(db, id, change, today) }
  prove every id: Text {
    preferred.has(id)
      == (takers.has(id) and not promises.is_winding_down_for(db, id, change, today))
  }

  prove preferred.is_empty() or preferred.has(preferred[0])
  prove takers.is_empty() or takers.has(takers[0])

  eligible = if preferred.is_empty() { takers } else { preferred }
  eligible.sorted_by(id => db.teammates.get(id)?.invited_at else Moment.epoch())
}

// Whether this person can take the change, even if they would be passed over for it.
pub fn can_take(db: State, id: Str, change: Change, today: Date) -> Bool {
  claim result == promises.can_take(db, id, change, today)

  has_room(db, id, change) and could_take_with_room(db, id, change, today)
}

fn has_room(db: State, id: Str, change: Change) -> Bool {
  not change.is_delayed or db.changes.count_by(it => it.delayed, id) < max_delayed
}

// The same as `can_take`, but for the limit on delayed changes.
pub fn could_take_with_room(db: State, id: Str, change: Change, today: Date) -> Bool {
  claim result == promises.could_take_with_room(db, id, change, today)

  db.teammates.get(id) is some(teammate)
    and teammate.takes_reviews()
    and id != change.author_id
    and not change.handed_back_by.has(id)
    and not calendar.is_away(db, id, today)
    and not calendar.is_day_off(db, id, today)
    and not calendar.is_paused(db, id, today)
}

// Winding down only counts for a medium or large change.
pub fn is_winding_down_for(db: State, id: Str, change: Change, today: Date) -> Bool {
  claim result == promises.is_winding_down_for(db, id, change, today)

  change.size is not :small and calendar.is_winding_down(db, id, today)
}

// Whether a change only waits because those who could take it hold too many delayed ones.
pub fn waits_for_room(db: State, change: Change, today: Date) -> Bool {
  change.status is :waiting and db.teammates.all().keys().any(id => {
    not has_room(db, id, change) and could_take_with_room(db, id, change, today)
  })
}
