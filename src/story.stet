// All that has happened to one change, in words, so that anyone can see that it was dealt fairly.
import server/backend { Now, User }
import ./access
import ./calendar
import ./card { Card, CardMaker }
import ./change { Change, Division, DivisionKey, Event, HandBack, Happening }
import ./fair { Candidate }
import ./state { State }

pub data Figure { name: Text, points: F64 }

// For a deal, `line` has everyone who could have got it, and how far below their share they were.
pub data Step { at: Moment, headline: Text, detail: Text = "", line: List<Figure> = [] }

// One division of the weight. `covering_for` names whoever was excused the review just before it,
// and `later_away` those who lost their share to an absence that was recorded afterward.
pub data Sharing { covering_for: Text?, shares: List<Figure>, later_away: List<Text> }

// Someone who is ruled out for having handed the change back.
pub data RuledOut { key id: Text, name: Text }

pub data Story {
  card: Card,
  ruled_out: List<RuledOut>,  // This is empty unless the change is waiting.
  who_can_ask: Text?,         // for someone who can't ask them again themselves
  steps: List<Step>,
  sharings: List<Sharing>,
}

export query of_change(user: User, db: State, now: Now, id: Int) -> Story {
  change = access.change_to_read(db, user, id)
  var cards = CardMaker(calendar.day_at(db.zone, now))
  card = cards.card(db, user, id, change)
  var steps: List<Step> = [
    Step { at: change.entered_at, headline: "{card.summary.author} asked for a review" },
  ]
  for event in db.history.all().under(id).values() { steps.push(step(db, user, event)) }

  divisions = db.divisions.all().under(id).to_list()
  Story {
    card,
    ruled_out: ruled_out(db, change),
    who_can_ask: access.who_can_ask_again(user, change),
    steps,
    sharings: divisions.map(((key, division)) => sharing(db, key, division)),
  }
}

fn ruled_out(db: State, change: Change) -> List<RuledOut> {
  if change.status is not :waiting { return [] }
  change.handed_back_by.map(id => RuledOut { id, name: db.name_of(id) })
}

fn sharing(db: State, key: DivisionKey, division: Division) -> Sharing {
  (change_id, round) = key
  shares = db.shares.all().under(key).values().map(it => figure(db, it.person_id, it.units))
  later_away = division.sharer_ids.filter(id => not db.shares.has((change_id, round, id)))
  Sharing {
    covering_for: db.excusals.get((change_id, round - 1)).map(it => db.name_of(it.person_id)),
    shares: shares.sorted_by(it => it.name.lower_ascii()),
    later_away: later_away.map(id => db.name_of(id)),
  }
}

fn figure(db: State, person_id: Str, units: Int) -> Figure {
  Figure { name: db.name_of(person_id), points: fair.to_points(units) }
}

fn step(db: State, user: User, event: Event) -> Step {
  var told = Step { at: event.at, headline: headline(db, event.what) }
  if event.what is :handed_back(hand_back) { told.detail = "“{hand_back.reason}”" }
  if event.what is :dealt(line) | :dealt_while_winding_down(line) {
    told.detail = if event.what is :dealt(_) { why_first(line) } else { why_winding_down(line) }
    if access.may_see_standings(user) { told.line = line.map(it => figure(db, it.id, it.standing)) }
  }

  told
}

fn headline(db: State, what: Happening) -> Text {
  match what {
    :dealt(line) | :dealt_while_winding_down(line) => "Dealt to {db.name_of(line[0].id)}"
    :handed_back(hand_back) => who_handed_back(db, hand_back)
    :asked_again(it) => "{db.name_of(it.by_id)} asked {db.name_of(it.person_id)} again"
    :reviewer_away(id) => "Moved on, because {db.name_of(id)} was away"
    :reviewer_left(id) => "Moved on, because {db.name_of(id)} had left"
    :finished => "The review was finished"
    :withdrawn(id) => "{db.name_of(id)} withdrew it"
  }
}

fn who_handed_back(db: State, hand_back: HandBack) -> Text {
  sentence = "{db.name_of(hand_back.by_id)} handed it back"
  if hand_back.by_id == hand_back.reviewer_id { return sentence }
  "{sentence} for {db.name_of(hand_back.reviewer_id)}"
}

fn why_winding_down(line: [Candidate]) -> Text {
  reason = "They were winding down before leave, but nobody who wasn't could take it."
  if line.size == 1 { reason } else { "{reason} {why_first(line)}" }
}

fn why_first(line: [Candidate]) -> Text {
  [first, second, ..] = line else return "Nobody else was present and eligible."
  if first.standing > second.standing {
    place = if first.standing > 0 { "Furthest below" } else { "Least above" }
    "{place} their share, of the {line.size} who could take it."
  } else if first.last_turn < second.last_turn {
    "Tied for first in line, and had waited longest for a review."
  } else {
    "Tied with others who had no open or finished review, and was invited first."
  }
}
