// These tests break each rule on purpose. The mutations never do, so nothing else would notice if a
// rule were weakened or removed. They're in the order of rules.stet, and sample.tests has their
// helpers.
import ./dealing
import ./ledger
import ./sample {
  Upheaval, add_share, broken_by, broken_from, broken_once_settled, cause, change_by,
  delayed_change, drop_shares, finish, force_deal, force_reviewer, force_shares, give_day_off,
  hand_back, hand_back_as, just_today, lift, pause, rename, rewrite, sample_state, set_on_rota,
  start_winding_down, state_as_leave_begins, state_with_backlog, state_with_hand_backs, withdraw,
  withdraw_in_review,
}

const wrongly_lifted =
  "only a lead lifts a hand-back, for the person that they ask, and never its author"

const wrongly_excused =
  "a review is excused just when leave moves it on, or it's handed back while winding down"

const unsettled = "no review is left with someone who is gone, or waits while someone can take it"

const wrongly_delayed =
  "a change is delayed once nobody can take it or its reviewer goes, and stays so"

// ## Who may do what

test "only a lead changes the rota" {
  rule = "only a lead changes the rota"
  expect broken_by("lea", db => set_on_rota(edit db, "bo", false)) is none
  expect broken_by(each("ann", "bo"), db => set_on_rota(edit db, "bo", false)) == rule
  expect broken_by("bo", db => db.teammates.remove("bo")) == rule
  expect broken_by("bo", db => rename(edit db, "bo")) is none
  expect broken_by("ann", db => rename(edit db, "bo")) == rule
  expect broken_by("bo", db => {
    _ = db.teammates.update("bo", it => {
      if each(true, false) { it.has_accepted = false } else { it.invited_at += 1h }
    })
  }) == rule
}

test "only a lead changes a working week" {
  expect broken_by("lea", db => give_day_off(edit db, "bo")) is none
  expect broken_by(each("ann", "bo"), db => give_day_off(edit db, "bo"))
    == "only a lead changes the rota"
}

test "only a lead changes the calendar" {
  rule = "only a lead changes the calendar"
  expect broken_by("lea", db => db.absences.put(("ann", "leave"), just_today())) is none
  expect broken_by("ann", db => db.absences.put(("ann", "leave"), just_today())) == rule
  expect broken_by("di", db => db.absences.remove(("di", "leave"))) == rule
  expect broken_by("ann", db => { db.zone = "Asia/Tokyo" }) == rule
}

test "people only pause and resume themselves, for today, and a paused day stays" {
  rule = "people only pause themselves, for today, on a day when they're at work"
  var before = sample_state()
  give_day_off(edit before, "ann")
  expect broken_from(before, "bo", db => pause(edit db, "bo")) is none
  expect broken_from(before, each("cy", "lea", ""), db => pause(edit db, "bo")) == rule
  expect broken_from(before, "bo", db => pause(edit db, "bo", days_ago: 1)) == rule
  for id in ["ann", "di", "lea"] {
    expect broken_from(before, id, db => pause(edit db, id)) == rule
  }

  pause(edit before, "bo")
  expect broken_from(before, "bo", db => pause(edit db, "bo", is_resumed: true)) is none
  expect broken_from(before, "lea", db => pause(edit db, "bo", is_resumed: true)) == rule
  expect broken_from(before, "bo", db => db.pauses.remove(("bo", just_today().first))) == rule
}

test "a change stays as its author entered it" {
  rule = "a change stays as its author entered it"
  expect broken_once_settled("cy", db => db.changes.insert(3, change_by("cy"))) is none
  expect broken_by("lea", db => db.changes.insert(3, change_by("cy"))) == rule
  expect broken_by("ann", db => db.changes.remove(2)) == rule
  expect broken_by("ann", db => rewrite(edit db, 2, it => Change { ..it, size: :large })) == rule
  expect broken_by("ann", db => rewrite(edit db, 1, it => Change { ..it, title: "Other" })) == rule
}

test "a change is only closed once, by someone who may" {
  rule = "a change is only closed once, by someone who may"
  expect broken_by("bo", finish) is none
  expect broken_by(each("ann", "cy", "lea"), finish) == rule
  expect broken_by("ann", withdraw) is none and broken_by("lea", withdraw) is none
  expect broken_by("bo", withdraw) == rule

  var closed = sample_state()
  finish(edit closed)
  var reopened = copy closed
  rewrite(edit reopened, 1, it => Change { ..it, status: :in_review })
  expect not rules.closing_is_allowed(closed, reopened, saved_state.fake_tx("bo", Moment.epoch()))
}

test "nobody withdraws their own change while it has a reviewer" {
  expect broken_by("bo", withdraw_in_review) is none
  expect broken_by("lea", withdraw_in_review) is none
  expect broken_by(each("ann", "cy"), withdraw_in_review)
    == "a change is only closed once, by someone who may"

  var before = sample_state()
  rewrite(edit before, 1, it => Change { ..it, author_id: "lea" })
  expect broken_from(before, "lea", withdraw_in_review)
    == "nobody withdraws their own change while it has a reviewer"
}

test "only its reviewer or a lead hands a review back" {
  expect broken_once_settled(each("bo", "lea"), hand_back) is none
  expect broken_by(each("ann", "cy"), hand_back)
    == "only its reviewer or a lead hands a review back, and never its author"
}

test "handing back rules out its reviewer, and nobody else" {
  rule = "only its reviewer or a lead hands a review back, and never its author"
  expect broken_by("bo", db => {
    hand_back(edit db)
    rewrite(edit db, 1, it => Change { ..it, handed_back_by: ["bo", "cy"] })
  }) == rule

  expect broken_by("bo", db => rewrite(edit db, 1, it => Change { ..it, handed_back_by: ["bo"] }))
    == rule
}

test "no hand-back is lifted from a change that has a reviewer" {
  var before = state_with_hand_backs()
  set_on_rota(edit before, "lea", true)
  dealing.settle(edit before, Moment.epoch())
  expect broken_from(before, "lea", db => lift(edit db, "lea"))
    == "only its reviewer or a lead hands a review back, and never its author"
}

test "only a lead lifts a hand-back, and not from their own change" {
  before = state_with_hand_backs()
  expect broken_from(before, "lea", db => lift(edit db, "lea")) is none
  caller = each("ann", "bo", "cy", "")
  expect broken_from(before, caller, db => lift(edit db, caller)) == wrongly_lifted
  expect broken_from(state_with_hand_backs(author_id: "lea"), "lea", db => lift(edit db, "lea"))
    == wrongly_lifted
}

test "a hand-back is only lifted for the person and the change that the history names" {
  before = state_with_hand_backs()
  others: List<List<Text>> = [[], ["bo"], ["cy", "di"], ["bo", "cy", "di"]]
  expect broken_from(before, "lea", db => lift(edit db, "lea", still_out: each(others)))
    == wrongly_lifted
  expect broken_from(before, "lea", db => lift(edit db, "lea", recorded_for: 1)) == wrongly_lifted
  expect broken_from(before, "lea", db => lift(edit db, "ann")) == wrongly_lifted
}

test "history is never rewritten" {
  expect broken_by("lea", db => db.history.remove((1, 0))) == "history is never rewritten"
}

// ## Who is dealt a change, and who shares it

test "a review goes to someone who is present and eligible" {
  expect broken_by("lea", db => force_deal(edit db, ["bo", "cy"], "cy")) is none
  expect broken_by("lea", db => force_reviewer(edit db, each("ann", "di", "lea", "stranger")))
    == "a review goes to someone who is present and eligible"
}

test "share goes to those who are present and eligible" {
  expect broken_by("lea", db => force_deal(edit db, ["cy", "bo"], "cy")) is none
  expect broken_by("lea", db => force_shares(edit db, 2, ["bo", each("ann", "di", "lea")]))
    == "share goes to those who are present and eligible"
}

test "nobody is dealt a review, or put in a division, on their day off" {
  var before = sample_state()
  give_day_off(edit before, "cy")
  expect broken_from(before, "lea", db => force_deal(edit db, ["bo"], "bo")) is none
  expect broken_from(before, "lea", db => force_deal(edit db, ["bo"], "cy"))
    == "a review goes to someone who is present and eligible"
  expect broken_from(before, "lea", db => force_deal(edit db, ["bo", "cy"], "bo"))
    == "share goes to those who are present and eligible"
}

test "nobody is dealt a review, or put in a division, while they're paused" {
  var before = sample_state()
  pause(edit before, "cy")
  expect broken_from(before, "lea", db => force_deal(edit db, ["bo"], "bo")) is none
  expect broken_from(before, "lea", db => force_deal(edit db, ["bo"], "cy"))
    == "a review goes to someone who is present and eligible"
  expect broken_from(before, "lea", db => force_deal(edit db, ["bo", "cy"], "bo"))
    == "share goes to those who are present and eligible"
}

test "a medium or large change only goes to someone winding down if nobody else can take it" {
  rule = "a medium or large change only goes to someone winding down if nobody else can take it"
  var before = sample_state()
  start_winding_down(edit before, "cy")
  expect broken_from(before, "lea", db => force_deal(edit db, ["bo", "cy"], "cy")) is none
  expect broken_from(before, "lea", db => force_deal(edit db, ["bo"], "bo"))
    == "everyone who is present and eligible gets a share"

  rewrite(edit before, 2, it => Change { ..it, size: each(:medium, :large) })
  expect broken_from(before, "lea", db => force_deal(edit db, ["bo"], "bo")) is none
  expect broken_from(before, "lea", db => force_deal(edit db, ["bo"], "cy")) == rule
  expect broken_from(before, "lea", db => force_deal(edit db, ["bo", "cy"], "bo")) == rule

  start_winding_down(edit before, "bo")
  expect broken_from(before, "lea", db => force_deal(edit db, ["bo", "cy"], "cy")) is none
  expect broken_from(before, "lea", db => force_deal(edit db, ["cy"], "cy"))
    == "everyone who is present and eligible gets a share"
}

test "everyone who is present and eligible gets a share" {
  expect broken_by("lea", db => force_deal(edit db, [each("bo", "cy")], "cy"))
    == "everyone who is present and eligible gets a share"
}

test "a weight is divided when its change is dealt, and not before or after" {
  rule = "a weight is divided when its change is dealt"
  expect broken_by("lea", db => force_reviewer(edit db, "cy")) == rule
  expect broken_by("lea", db => force_shares(edit db, 2, ["bo", "cy"])) == rule
  expect broken_by("lea", db => drop_shares(edit db, 1)) == rule
  expect broken_by("lea", db => {
    set_on_rota(edit db, "lea", true)
    hand_back(edit db)
    drop_shares(edit db, 1)
    dealing.settle(edit db, Moment.epoch())
  }) == rule
}

// ## Moving on and being excused

test "nobody can take a review from a reviewer who is here, and hasn't handed it back" {
  rule = "a review only moves if it's handed back, or its reviewer is gone"
  caller = each("ann", "bo", "lea", "")
  expect broken_by(caller, db => force_reviewer(edit db, "cy", change_id: 1)) == rule
  expect broken_by(caller, db => {
    rewrite(edit db, 1, it => Change { ..it, status: :waiting, turn: none })
  }) == rule
}

test "a review that isn't handed back is excused just when leave moves it on" {
  before = state_as_leave_begins()
  expect broken_from(before, "", db => dealing.settle(edit db, Moment.epoch())) is none
  expect broken_from(before, "", db => force_reviewer(edit db, "bo")) == wrongly_excused
  expect broken_from(before, "", db => {
    dealing.settle(edit db, Moment.epoch())
    _ = db.excusals.update((2, 0), it => {
      it = each(
        Excusal { ..it, person_id: "bo" },
        Excusal { ..it, units: 1 },
        Excusal { ..it, day: just_today().first },
      )
    })
  }) == wrongly_excused

  unearned = Excusal { person_id: "bo", units: 1, day: just_today().first }
  expect broken_by("lea", db => ledger.excuse(edit db, (1, 0), unearned)) == wrongly_excused
}

test "a hand-back is excused just if its reviewer is winding down, whoever makes it" {
  (leaver, is_excused) = (each("bo", "cy", "lea"), each(true, false))
  var before = sample_state()
  start_winding_down(edit before, leaver)
  broken = broken_from(before, each("bo", "lea"), db => {
    hand_back_as(edit db, is_excused)
    dealing.settle(edit db, Moment.epoch())
  })

  expect broken == if is_excused == (leaver == "bo") { none } else { wrongly_excused }
}

test "a hand-back while winding down can't alter its reviewer's standing in any other way" {
  var before = sample_state()
  dealing.settle(edit before, Moment.epoch())
  start_winding_down(edit before, "bo")
  units = each(-1, 0, 1)
  broken = broken_from(before, "bo", db => {
    hand_back_as(edit db, true)
    dealing.settle(edit db, Moment.epoch())
    add_share(edit db, "bo", units)
  })

  expect broken
    == if units == 0 {
      none
    } else {
      "a hand-back while winding down leaves its reviewer as far from their share as they were"
    }
}

test "what's excused stays until its change is withdrawn" {
  rule = "what's excused stays until its change is withdrawn"
  var before = state_as_leave_begins()
  dealing.settle(edit before, Moment.epoch())
  (is_withdrawn, is_taken_back) = (each(true, false), each(true, false))
  broken = broken_from(before, "lea", db => {
    if is_taken_back { ledger.take_back_excusals(edit db, 2) }
    if is_withdrawn {
      ledger.take_back_divisions(edit db, 2)
      rewrite(edit db, 2, it => Change { ..it, status: :withdrawn, turn: none })
    }
  })

  expect broken == if is_withdrawn == is_taken_back { none } else { rule }
}

// ## Keeping every change settled

test "each review goes to whoever is due, even when several are dealt at once" {
  // Cy is behind. Then they're tied and Bo has waited longer, and then Cy is behind again.
  reviewers = [each("bo", "cy"), each("bo", "cy"), each("bo", "cy")]
  broken = broken_by("ann", db => {
    for i, reviewer_id in reviewers {
      db.changes.put(i + 2, change_by("ann"))
      force_shares(edit db, i + 2, ["bo", "cy"])
      force_reviewer(edit db, reviewer_id, change_id: i + 2)
    }
  })

  expect broken
    == if reviewers == ["cy", "bo", "cy"] { none } else { "a review goes to whoever is due" }
}

test "a tie that goes to whoever has waited less is refused, even if they were invited first" {
  var before = sample_state()
  force_deal(edit before, ["bo", "cy"], "cy")
  force_reviewer(edit before, "bo", change_id: 1)
  reviewer_id = each("bo", "cy")
  broken = broken_from(before, "ann", db => {
    db.changes.insert(3, change_by("ann"))
    force_shares(edit db, 3, ["bo", "cy"])
    force_reviewer(edit db, reviewer_id, change_id: 3)
  })

  expect broken == if reviewer_id == "cy" { none } else { "a review goes to whoever is due" }
}

test "turns are numbered one after another, since ties go by those numbers" {
  expect broken_by("lea", db => {
    db.turns_dealt += each(-1, 1)
    if each(true, false) { force_deal(edit db, ["bo", "cy"], "cy") }
  }) == "a review goes to whoever is due"
}

test "someone who has no room for a delayed change gathers no share from it" {
  is_bo_included = each(true, false)
  broken = broken_from(state_with_backlog(), "lea", db => {
    set_on_rota(edit db, "cy", true)
    force_shares(edit db, 6, if is_bo_included { ["bo", "cy"] } else { ["cy"] })
    force_reviewer(edit db, "cy", change_id: 6)
  })

  expect broken == if is_bo_included { "a review goes to whoever is due" } else { none }
}

test "someone winding down is passed over until the others are full, even if they are by the end" {
  var before = state_with_backlog()
  rewrite(edit before, 3, it => Change { ..it, status: :finished })
  for id in [6, 7] {
    before.changes.put(id, Change { ..delayed_change(), size: :large })
  }

  set_on_rota(edit before, "cy", true)
  start_winding_down(edit before, "cy")
  reviewers = each(["bo", "cy"], ["cy", "bo"])
  broken = broken_from(before, "lea", db => {
    for i, reviewer_id in reviewers {
      force_shares(edit db, 6 + i, [reviewer_id])
      force_reviewer(edit db, reviewer_id, change_id: 6 + i)
    }
  })

  expect broken == if reviewers[0] == "bo" { none } else { "a review goes to whoever is due" }
}

test "nothing that calls for a new deal can be saved without one" {
  upheaval = each(Upheaval.all)
  expect broken_once_settled("lea", db => cause(edit db, upheaval)) is none
  expect broken_by("lea", db => cause(edit db, upheaval)) == unsettled
}

test "a change can't be left waiting when someone joins the rota or comes back" {
  var before = sample_state()
  for id in ["bo", "cy"] { set_on_rota(edit before, id, false) }
  expect broken_from(before, "lea", db => set_on_rota(edit db, "lea", true)) == unsettled
  expect broken_from(before, "lea", db => db.absences.remove(("di", "leave"))) == unsettled
  expect broken_from(before, "lea", db => { db.zone = "Pacific/Honolulu" }) == unsettled
}

test "a change can't be left waiting when someone resumes" {
  var before = sample_state()
  for id in ["bo", "cy"] { pause(edit before, id) }
  expect broken_from(before, "cy", db => pause(edit db, "cy", is_resumed: true)) == unsettled
}

test "a change can't be left waiting when someone has made room for it" {
  is_settled = each(true, false)
  broken = broken_from(state_with_backlog(), "bo", db => {
    rewrite(edit db, 3, it => Change { ..it, status: :finished })
    if is_settled { dealing.settle(edit db, Moment.epoch()) }
  })

  expect broken == if is_settled { none } else { unsettled }
}

test "a review can't be left with someone who was away when it was dealt" {
  var before = sample_state()
  dealing.settle(edit before, Moment.epoch() - 24h)
  yesterday = time.date(Moment.epoch() - 24h)
  is_settled = each(true, false)
  broken = broken_from(before, "lea", db => {
    db.absences.put(("cy", "ill"), Period { first: yesterday, last: yesterday })
    ledger.reshare(edit db, (2, 0))
    if is_settled { dealing.settle(edit db, Moment.epoch()) }
  })

  expect broken == if is_settled { none } else { unsettled }
}

test "work goes on just after midnight, but the alarm's job has to move the reviews on" {
  var before = sample_state()
  before.absences.put(("bo", "leave"), just_today())
  ledger.reshare(edit before, (1, 0))
  before.alarms.put("midnight", Moment.epoch())
  expect broken_from(before, "ann", db => rename(edit db, "ann")) is none
  expect broken_from(before, "ann", withdraw) is none
  expect broken_from(before, "bo", finish) is none
  expect broken_from(before, "", db => dealing.settle(edit db, Moment.epoch())) is none
  expect broken_from(before, "", db => db.alarms.put("midnight", Moment.epoch() + 24h)) == unsettled
}

test "a change is delayed once nobody can take it, and stays so" {
  before = state_with_backlog()
  expect broken_from(before, "lea", db => {
    for id in ["ann", "bo"] { set_on_rota(edit db, id, false) }
    db.changes.insert(7, change_by("lea"))
  }) == wrongly_delayed

  expect broken_from(before, "ann", db => db.changes.insert(7, delayed_change())) == wrongly_delayed
  expect broken_from(before, "lea", db => {
    rewrite(edit db, each(1, 3), it => Change { ..it, is_delayed: not it.is_delayed })
    dealing.settle(edit db, Moment.epoch())
  }) == wrongly_delayed
}

test "a review that's dealt again at once is delayed, unless that's for an unexcused hand-back" {
  (upheaval, is_winding_down) = (each(Upheaval.hand_back, :absence, :departure), each(true, false))
  var before = sample_state()
  if is_winding_down { start_winding_down(edit before, "bo") }
  is_delayed = each(true, false)
  broken = broken_from(before, "lea", db => {
    if upheaval is :hand_back {
      hand_back_as(edit db, is_winding_down)
    } else {
      cause(edit db, upheaval)
    }

    dealing.settle(edit db, Moment.epoch())
    rewrite(edit db, 1, it => Change { ..it, is_delayed })
  })

  is_due = upheaval is not :hand_back or is_winding_down
  expect broken == if is_delayed == is_due { none } else { wrongly_delayed }
}

test "the alarm is set for the team's midnight" {
  rule = "the alarm is set for the team's midnight"
  var before = sample_state()
  dealing.settle(edit before, Moment.epoch())
  expect broken_from(before, "", db => db.alarms.remove("midnight")) == rule
  expect broken_from(before, "", db => db.alarms.put("midnight", Moment.epoch() + 25h)) == rule
  expect broken_from(before, "lea", db => { db.zone = "Asia/Tokyo" }) == rule
  expect broken_from(State {}, "ann", db => db.changes.insert(1, delayed_change())) == rule
}

// ## Limits on each person

test "nobody reviews their own change" {
  var after = sample_state()
  force_reviewer(edit after, "ann")
  expect not rules.nobody_reviews_their_own(State {}, after)
}

test "nobody holds more than three open delayed changes" {
  var rows = state_with_backlog()
  expect rules.nobody_holds_a_backlog(State {}, rows)
  force_reviewer(edit rows, "bo", change_id: 6)
  expect not rules.nobody_holds_a_backlog(each(State {}, state_with_backlog()), rows)
}

test "nobody pauses on more than two of any seven days in a row" {
  (earliest, latest, is_allowed) =
    each((6, 1, false), (7, 1, true), (5, -1, false), (6, -1, true), (-1, -6, false))
  var before = sample_state()
  for days_ago in [earliest, latest] {
    pause(edit before, "bo", days_ago: days_ago, is_resumed: true)
  }

  expect broken_from(before, "bo", db => pause(edit db, "bo"))
    == if is_allowed { none } else { "nobody pauses on more than two of any seven days in a row" }
}

// ## The books

test "nobody has share for a day when they were away" {
  expect broken_by("lea", db => db.absences.put(("cy", "ill"), just_today()))
    == "nobody has share for a day when they were away"
}

test "a weight is divided equally, even if the sums would be right otherwise" {
  rule = "a weight is divided equally"
  expect broken_by("lea", db => {
    add_share(edit db, "bo", 1)
    add_share(edit db, "cy", -1)
  }) == rule

  expect broken_by("lea", db => {
    division = db.divisions.get((1, 0)) else panic("it's in the sample")
    force_shares(edit db, 1, if each(true, false) { ["bo"] } else { [] })
    db.divisions.put((1, 0), division)
  }) == rule
}

test "a withdrawn change can't keep its shares" {
  expect broken_by("bo", db => {
    rewrite(edit db, 1, it => Change { ..it, status: :withdrawn, turn: none })
  }) == "a weight is divided equally"
}

test "an absence can't be removed without putting back the share that it took" {
  var before = sample_state()
  before.absences.put(("cy", "ill"), just_today())
  ledger.reshare(edit before, (1, 0))
  expect broken_from(before, "lea", db => db.absences.remove(("cy", "ill")))
    == "a weight is divided equally"
}

test "the rules accept a weight that doesn't divide exactly" {
  expect broken_by("lea", db => {
    newcomer = Teammate { name: "New", invited_at: Moment.epoch(), is_on_rota: true }
    for i in 0..21 { db.teammates.insert("new {i}", newcomer) }
    dealing.settle(edit db, Moment.epoch())
    expect db.shares.all().under(2).map(it => it.value().units).sorted()
      == List.filled(22, 10_121_415) + [10_121_430]
  }) is none
}

test "a release doesn't start on shares that are unequal, or that belong to no change" {
  var rows = sample_state()
  expect rules.shares_are_equal(State {}, rows)
  if each(true, false) {
    add_share(edit rows, "bo", 1)
    add_share(edit rows, "cy", -1)
  } else {
    rows.shares.put((9, 0, "bo"), Share { person_id: "bo", units: 1, day: just_today().first })
  }

  expect not rules.shares_are_equal(State {}, rows)
}

test "the books have to balance" {
  expect broken_by("lea", db => db.shares.remove((1, 0, "cy")))
    == "a change's shares add up to its weight"
  expect broken_by("lea", db => db.share_totals.put("cy", 0)) == "each total of shares is right"
  expect broken_by("lea", db => db.taken_totals.put("cy", 1)) == "each total of work taken is right"
  expect broken_by("lea", db => db.excused_totals.put("cy", 1))
    == "each total of work excused is right"
}

test "a release doesn't start on a total that's wrong, missing or nobody's" {
  var rows = sample_state()
  expect rules.shares_add_up(State {}, rows) and rules.work_adds_up(State {}, rows)
  if each(true, false) {
    id = each("bo", "lea", "stranger", "")
    rows.share_totals.put(id, 1)
    rows.taken_totals.put(id, 1)
  } else {
    rows.share_totals.remove("bo")
    rows.taken_totals.remove("bo")
  }

  expect not rules.shares_add_up(State {}, rows) and not rules.work_adds_up(State {}, rows)
}

// ## Older data

test "a division and its shares from an earlier release are those of the change's first round" {
  round = change_by("ann").round
  expect first_division_key(7) == (7, round) and first_share_key((7, "bo")) == (7, round, "bo")
}
