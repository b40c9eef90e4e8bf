// What's shown about one change today. The desk and the change's own screen both draw from this, so
// they can't disagree.
import json { Json }
import time { Date }
import server/backend { User }
import ./access
import ./calendar
import ./change { Change, Turn }
import ./eligibility
import ./moves
import ./pauses
import ./state { State }
import ./summary { Summary }

pub data Card {
  summary: Summary,
  waits_for_room: Bool = false,
  day_off: DayOff? = none,     // if its reviewer has today off
  offers_pause: Bool = false,  // with a hand-back
  excuses_hand_back: Bool = false,
}

// A desk may have thousands, so what's false isn't sent.
pub Card is Json { omits_defaults = true }

// `moves_on` is the first day of any leave that comes before the next working day.
pub data DayOff { next_working_day: Date?, moves_on: Date? }

// The part of a card that's the same for all of one reviewer's open reviews.
data ReviewersDay {
  day_off: DayOff? = none,
  offers_pause: Bool = false,
  excuses_hand_back: Bool = false,
}

// Makes the cards for one reply. It looks each reviewer up just once.
pub type CardMaker { today: Date, days: Map<Text, ReviewersDay> = Map() }

pub fn CardMaker.new(today: Date) -> CardMaker { CardMaker { today } }

pub fn CardMaker.card(edit self, db: State, user: User, id: Int, change: Change) -> Card {
  var day = ReviewersDay {}
  if change.status is :in_review and change.turn is some(turn) {
    if not @days.has(turn.reviewer_id) {
      @days[turn.reviewer_id] = reviewers_day(db, user, change, turn, @today)
    }

    day = @days[turn.reviewer_id]
  }

  Card {
    summary: Summary(db, user, id, change),
    waits_for_room: eligibility.waits_for_room(db, change, @today),
    day_off: day.day_off,
    offers_pause: day.offers_pause,
    excuses_hand_back: day.excuses_hand_back,
  }
}

fn reviewers_day(db: State, user: User, change: Change, turn: Turn, today: Date) -> ReviewersDay {
  ReviewersDay {
    day_off: day_off(db, turn.reviewer_id, today),
    offers_pause: access.may_pause_with(user, change)
      and pauses.refusal(db, user.id, today) is none
      and not calendar.is_paused(db, user.id, today),
    excuses_hand_back: moves.excuses_hand_back(db, turn, today),
  }
}

fn day_off(db: State, id: Str, today: Date) -> DayOff? {
  if not calendar.is_day_off(db, id, today) { return none }
  DayOff {
    next_working_day: calendar.next_working_day(db, id, today),
    moves_on: calendar.leave_ahead(db, id, today),
  }
}
