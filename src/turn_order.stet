// Checks that each review that a transaction dealt went to whoever was due, and that any division
// was among just those who were eligible at that point. One transaction can deal several, so this
// works back through them from the totals that it left. It doesn't use the line that dealing.stet
// made, or the code that made it.
import server/saved_state { Tx }
import ./calendar
import ./change { Change, Turn }
import ./eligibility
import ./fair
import ./state { State }
import ./teammate { Teammate }

data Deal { change_id: Int, change: Change, turn: Turn }

pub fn was_followed(before: State, after: State, tx: Tx) -> Bool {
  deals = deals_between(before, after)
  if after.turns_dealt != before.turns_dealt + deals.size { return false }
  if deals.is_empty() { return true }

  today = calendar.day_at(after.zone, tx.now)
  var standings = Map.of(after.teammates.all().keys(), id => {
    credit = (after.taken_totals.get(id) else 0) + (after.excused_totals.get(id) else 0)
    (id, (after.share_totals.get(id) else 0) - credit)
  })

  var delayed_counts =
    Map.of(after.teammates.all().keys(), id => (id, after.changes.count_by(it => it.delayed, id)))

  for i, deal in reverse deals {
    standings.get_or_insert(deal.turn.reviewer_id, 0) += fair.weight(deal.change.size)
    if deal.change.is_delayed { delayed_counts.get_or_insert(deal.turn.reviewer_id, 0) -= 1 }
    takers = after.teammates.all().to_list().filter(((id, _)) => {
      is_full = deal.change.is_delayed and delayed_counts[id] >= 3
      not is_full and eligibility.could_take_with_room(after, id, deal.change, today)
    })

    preferred =
      takers.filter(((id, _)) => not eligibility.is_winding_down_for(after, id, deal.change, today))
    eligible = if preferred.is_empty() { takers } else { preferred }
    number = before.turns_dealt + i + 1
    reviewer_id = who_was_due(after, eligible, standings, deal) else return false
    if deal.turn != Turn { number, reviewer_id, dealt_at: tx.now, day: today } { return false }

    key = (deal.change_id, deal.change.round)
    if after.divisions.get(key) == before.divisions.get(key) { continue }
    if after.shares.keys_in(:under(key)).map(it => it.2) != eligible.map(it => it.0) {
      return false
    }

    for share in after.shares.all().under(key).values() {
      standings.get_or_insert(share.person_id, 0) -= share.units
    }
  }

  true
}

fn deals_between(before: State, after: State) -> List<Deal> {
  var deals = List<Deal>()
  _ = after.changes.all_changes(before.changes, (change_id, was, now) => {
    if now is some(change) and change.turn is some(turn) and was?.turn != turn {
      deals.push(Deal { change_id, change, turn })
    }

    true
  })

  deals.sorted_by(it => it.turn.number)
}

fn who_was_due(
  db: State,
  eligible: [(Text, Teammate)],
  standings: Map<Text, Int>,
  deal: Deal,
) -> Text? {
  places = eligible.map(((id, teammate)) => {
    (-standings[id], turn_before(db, id, deal.turn.number), teammate.invited_at, id)
  })

  places.min().map(it => it.3)
}

// The number of this person's latest turn before that one, or 0 if they had none.
fn turn_before(db: State, id: Str, number: Int) -> Int {
  var earlier = db.changes.all_by(it => it.turns).under(id).before((id, number)).reversed()
  earlier.next().map(row => row.walk_key().1) else 0
}
