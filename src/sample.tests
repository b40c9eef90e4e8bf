// What state.tests starts from, and the edits by which it breaks the rules.
import time
import server/saved_state
import ../share/period { Period }
import ../share/week { Week }
import ./change { Asking, Change, Division, Excusal, Turn }
import ./dealing
import ./fair
import ./ledger
import ./roles { Role }
import ./state { State }
import ./teammate { Pause, Teammate }

// ## Trying an edit

// Returns the name of the rule that this edit breaks, if any. Lea is the lead.
pub fn broken_by(user_id: Str, make_edit: fn(edit State)) -> Text? {
  broken_from(sample_state(), user_id, make_edit)
}

pub fn broken_from(before: State, user_id: Str, make_edit: fn(edit State)) -> Text? {
  role: Role = if user_id == "lea" { :lead } else { :member }
  var after = copy before, tx = saved_state.fake_tx(user_id, Moment.epoch(), role.rank())
  make_edit(edit after)
  saved_state.run_rules(before, after, edit tx)
  tx.broken_rule.map(rule => "{rule.text()}")
}

// The same, for an edit that ends as the mutations do.
pub fn broken_once_settled(user_id: Str, make_edit: fn(edit State)) -> Text? {
  broken_by(user_id, db => {
    make_edit(edit db)
    dealing.settle(edit db, Moment.epoch())
  })
}

// ## States to start from

// Change 1 is Ann's, and is with Bo. Change 2 is hers too, and is waiting. Di is away, and
// Lea is off the rota.
pub fn sample_state() -> State {
  var db = State {}
  for id in ["ann", "bo", "cy", "di", "lea"] {
    db.teammates.insert(id, Teammate {
      name: id,
      invited_at: Moment.epoch(),
      is_on_rota: id != "lea",
    })
  }

  db.absences.insert(("di", "leave"), just_today())
  db.changes.insert(1, change_by("ann"))
  dealing.settle(edit db, Moment.epoch())
  db.changes.insert(2, change_by("ann"))
  db
}

// Bo and Cy have both handed back change 2.
pub fn state_with_hand_backs(author_id: Str = "ann") -> State {
  var db = sample_state()
  db.changes.put(2, Change { ..change_by(author_id), handed_back_by: ["bo", "cy"] })
  if author_id != "ann" { set_on_rota(edit db, "ann", false) }
  dealing.settle(edit db, Moment.epoch())
  db
}

// Change 2 was dealt to Cy yesterday, and his leave has just begun.
pub fn state_as_leave_begins() -> State {
  var db = sample_state()
  db.teammates.remove("di")
  dealing.settle(edit db, Moment.epoch() - 24h)
  db.absences.put(("cy", "leave"), just_today())
  db
}

// Cy is off the rota. Bo holds changes 1 to 5, of which the last three are delayed, and 6 waits.
pub fn state_with_backlog() -> State {
  var db = sample_state()
  set_on_rota(edit db, "cy", false)
  for id in 3..=6 { db.changes.insert(id, delayed_change()) }
  dealing.settle(edit db, Moment.epoch())
  db
}

pub fn just_today() -> Period {
  Period { first: time.date(Moment.epoch()), last: time.date(Moment.epoch()) }
}

pub fn change_by(author_id: Str) -> Change {
  Change { author_id, title: "Fix", link: none, size: :small, entered_at: Moment.epoch() }
}

pub fn delayed_change() -> Change { Change { ..change_by("ann"), is_delayed: true } }

// ## Edits to the team

pub fn set_on_rota(edit db: State, id: Str, is_on_rota: Bool) {
  _ = db.teammates.update(id, it => { it.is_on_rota = is_on_rota })
}

pub fn rename(edit db: State, id: Str) {
  _ = db.teammates.update(id, it => { it.name = "New" })
}

// The sample's day is a Thursday.
pub fn give_day_off(edit db: State, id: Str) {
  _ = db.teammates.update(id, it => { it.week = Week { days: [:wednesday, :friday] } })
}

pub fn pause(edit db: State, id: Str, days_ago: Int = 0, is_resumed: Bool = false) {
  db.pauses.put((id, time.date(Moment.epoch() - 24h * days_ago)), Pause { is_resumed })
}

pub fn start_winding_down(edit db: State, id: Str) {
  tomorrow = time.date(Moment.epoch() + 24h)
  db.absences.put((id, "leave"), Period { first: tomorrow, last: tomorrow })
}

// ## Edits to changes

pub fn rewrite(edit db: State, id: Int, make_edit: fn(Change) -> Change) {
  ledger.save(edit db, id, make_edit(db.changes.get(id) else panic("it's in the sample")))
}

pub fn force_reviewer(edit db: State, reviewer_id: Str, change_id: Int = 2) {
  db.turns_dealt += 1
  turn = Turn {
    number: db.turns_dealt,
    reviewer_id,
    dealt_at: Moment.epoch(),
    day: time.date(Moment.epoch()),
  }

  rewrite(edit db, change_id, it => Change { ..it, status: :in_review, turn })
}

pub fn force_shares(edit db: State, change_id: Int, sharers: [Text]) {
  db.divisions.put((change_id, 0), Division { day: time.date(Moment.epoch()), sharer_ids: sharers })
  ledger.reshare(edit db, (change_id, 0))
}

pub fn force_deal(edit db: State, sharers: [Text], reviewer_id: Str) {
  force_shares(edit db, 2, sharers)
  force_reviewer(edit db, reviewer_id)
}

pub fn drop_shares(edit db: State, change_id: Int) {
  db.divisions.remove((change_id, 0))
  ledger.reshare(edit db, (change_id, 0))
}

pub fn add_share(edit db: State, id: Str, units: Int) {
  _ = db.shares.update((1, 0, id), it => { it.units += units })
  db.share_totals.put(id, ledger.share_of(db, id) + units)
}

pub fn finish(edit db: State) {
  rewrite(edit db, 1, it => Change { ..it, status: :finished })
}

pub fn withdraw(edit db: State) {
  rewrite(edit db, 2, it => Change { ..it, status: :withdrawn })
}

pub fn withdraw_in_review(edit db: State) {
  drop_shares(edit db, 1)
  rewrite(edit db, 1, it => Change { ..it, status: :withdrawn, turn: none })
}

pub fn hand_back(edit db: State) {
  rewrite(edit db, 1, it => Change { ..it, status: :waiting, turn: none, handed_back_by: ["bo"] })
}

pub fn hand_back_as(edit db: State, is_excused: Bool) {
  hand_back(edit db)
  if not is_excused { return }
  excusal = Excusal { person_id: "bo", units: fair.weight(:small), day: just_today().first }
  ledger.excuse(edit db, (1, 0), excusal)
  rewrite(edit db, 1, it => Change { ..it, round: 1, is_delayed: true })
}

// Leaves just these people ruled out, and records that `by_id` asked Bo.
pub fn lift(edit db: State, by_id: Str, still_out: [Text] = ["cy"], recorded_for: Int = 2) {
  rewrite(edit db, 2, it => Change { ..it, handed_back_by: still_out })
  db.record(recorded_for, Moment.epoch(), :asked_again(Asking { person_id: "bo", by_id }))
  dealing.settle(edit db, Moment.epoch())
}

pub type Upheaval = entry | hand_back | absence | departure

pub fn cause(edit db: State, upheaval: Upheaval) {
  match upheaval {
    :entry => db.changes.insert(3, change_by("lea"))
    :hand_back => hand_back(edit db)
    :absence => {
      db.absences.put(("bo", "ill"), just_today())
      ledger.reshare(edit db, (1, 0))
    }
    :departure => _ = db.teammates.update("bo", it => { it.has_left = true })
  }
}
