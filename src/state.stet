// What the server saves. Rows are held in memory, and each transaction is synced to a log on disk
// before the reply is sent.
import time { Date }
import server/members
import server/private_rows { Private }
import server/saved_state
import server/store
import ../share/period { Period }
import ./change { Change, Division, DivisionKey, Event, Excusal, Happening, Share }
import ./promises { shares_are_fair, totals_are_right }
import ./review_mail
import ./roles { Role }
import ./rules
import ./teammate { Note, Pause, Teammate }
import ./turn_order

pub type State {
  pub teammates: store.Table<Text, Teammate> = store.Table(),  // by account id
  pub changes: store.Table<Int, Change, store.InMemory, ChangeIndexes> = store.Table(),
  pub divisions: store.Table<DivisionKey, Division, store.InMemory, DivisionIndexes> =
    store.Table(),
  pub shares: store.Table<(Int, Int, Text), Share> = store.Table(),  // by change, round and person
  pub excusals: store.Table<DivisionKey, Excusal> = store.Table(),   // by the round that it ended
  // By change and position.
  pub history: store.Table<(Int, Int), Event, store.InMemory, EventIndexes> = store.Table(),
  pub share_totals: store.Table<Text, Int> = store.Table(),    // in units, by person
  pub taken_totals: store.Table<Text, Int> = store.Table(),    // in units, by person
  pub excused_totals: store.Table<Text, Int> = store.Table(),  // in units, by person
  pub turns_dealt: Int = 0,
  pub absences: store.Table<(Text, Text), Period> = store.Table(),      // by person and id
  pub absence_notes: store.Table<Text, Private<Note>> = store.Table(),  // by absence id
  pub pauses: store.Table<(Text, Date), Pause> = store.Table(),         // by person and day
  pub zone: Text = "UTC",
  // This has one row, which wakes the server when the team's next day begins.
  pub alarms: store.Table<Text, Moment, store.InMemory, AlarmIndexes> = store.Table(),
}

pub State is store.Tables {
  divisions as store.key_version(2, by: first_division_key)
  shares as store.key_version(2, by: first_share_key)
}

// Earlier releases saved just one division for each change.
fn first_division_key(change_id: Int) -> DivisionKey? { (change_id, 0) }
fn first_share_key(saved: (Int, Text)) -> (Int, Int, Text)? { (saved.0, 0, saved.1) }

pub data ChangeIndexes {
  open: store.Index<Int>,
  turns: store.Index<(Text, Int)>,  // by reviewer and turn number
  delayed: store.Index<Text>,       // the open ones, by reviewer
}

pub ChangeIndexes is store.Indexes<Int, Change> {
  fn add_keys(edit self, id: Int, change: Change) {
    if change.is_open() { @open.add(id) }
    if change.turn is some(turn) { @turns.add((turn.reviewer_id, turn.number)) }
    if change.delayed_with() is some(reviewer_id) { @delayed.add(reviewer_id) }
  }
}

// This has each day's number, since a proof can't tell which dates are in a range of an index.
pub data DivisionIndexes { day: store.Index<Int> }

pub DivisionIndexes is store.Indexes<DivisionKey, Division> {
  fn add_keys(edit self, _key: DivisionKey, division: Division) {
    @day.add(division.day.day_number())
  }
}

pub data EventIndexes { hand_backs: store.Index<Moment> }

pub EventIndexes is store.Indexes<(Int, Int), Event> {
  fn add_keys(edit self, _key: (Int, Int), event: Event) {
    if event.what is :handed_back(_) { @hand_backs.add(event.at) }
  }
}

pub data AlarmIndexes { due: store.Due }

pub AlarmIndexes is store.Indexes<Text, Moment> {
  fn add_keys(edit self, _name: Text, moment: Moment) { @due.add(moment) }
}

pub const database = saved_state.Database<State>.new()

// Users sign in with an email address that they've shown is theirs. Their session is in a cookie.
pub const store_options: saved_state.Options = saved_state.Options {
  members: members.Options {
    token_transport: :cookie,
    names: :confirmed_emails,
    top_role: Role.admin.rank(),  // This lets one admin remove another who has left.
  },
}

pub State is saved_state.Stored {
  keeps_members = true
  keeps_jobs = true
  staff_role = Role.lead.rank()  // The lowest rank for an export that takes `Staff`.

  fn add_to_change(before: State, edit after: State, edit tx: saved_state.Tx) {
    review_mail.queue_notices(before, after, edit tx)
  }

  // This runs after every transaction, and nothing is saved if a rule is broken. Each `proved
  // require` has `stet prove` show that no mutation or job can break that rule.
  fn rules(before: State, after: State, edit tx: saved_state.Tx) {
    // A new table won't compile until it's listed here.
    State {
      teammates: _,
      changes: _,
      divisions: _,
      shares: _,
      excusals: _,
      history: _,
      share_totals: _,
      taken_totals: _,
      excused_totals: _,
      turns_dealt: _,
      absences: _,
      absence_notes: _,
      pauses: _,
      zone: _,
      alarms: _,
    } = after

    // ## Who may do what

    rota =
      tx.keeps_rule("only a lead changes the rota", rules.leads_run_the_rota(before, after, tx))
    proved require rota

    calendar = tx.keeps_rule(
      "only a lead changes the calendar",
      rules.leads_keep_the_calendar(before, after, tx),
    )
    proved require calendar

    own_pauses = tx.keeps_rule(
      "people only pause themselves, for today, on a day when they're at work",
      rules.pauses_are_own(before, after, tx),
    )
    proved require own_pauses

    entries = tx.keeps_rule(
      "a change stays as its author entered it",
      rules.entries_are_fixed(before, after, tx),
    )
    proved require entries

    endings = tx.keeps_rule(
      "a change is only closed once, by someone who may",
      rules.closing_is_allowed(before, after, tx),
    )
    proved require endings

    own_withdrawals = tx.keeps_rule(
      "nobody withdraws their own change while it has a reviewer",
      rules.authors_keep_their_reviewers(before, after, tx),
    )
    proved require own_withdrawals

    hand_backs = tx.keeps_rule(
      "only its reviewer or a lead hands a review back, and never its author",
      rules.handing_back_is_allowed(before, after, tx),
    )
    proved require hand_backs

    askings = tx.keeps_rule(
      "only a lead lifts a hand-back, for the person that they ask, and never its author",
      rules.asking_again_is_allowed(before, after, tx),
    )
    proved require askings

    history = tx.keeps_rule("history is never rewritten", rules.history_is_fixed(before, after))
    proved require history

    // ## Who is dealt a change, and who shares it

    eligible_reviewers = tx.keeps_rule(
      "a review goes to someone who is present and eligible",
      rules.reviewers_are_eligible(before, after, tx),
    )
    proved require eligible_reviewers

    eligible_sharers = tx.keeps_rule(
      "share goes to those who are present and eligible",
      rules.sharers_are_eligible(before, after, tx),
    )
    proved require eligible_sharers

    winding_down = tx.keeps_rule(
      "a medium or large change only goes to someone winding down if nobody else can take it",
      rules.winding_down_comes_last(before, after, tx),
    )
    proved require winding_down

    nobody_left_out = tx.keeps_rule(
      "everyone who is present and eligible gets a share",
      rules.nobody_is_left_out(before, after),
    )
    proved require nobody_left_out

    divided_when_dealt = rules.weights_are_divided_when_dealt(before, after)
    tx.guard_rule("a weight is divided when its change is dealt", divided_when_dealt)

    // ## Moving on and being excused

    moves = tx.keeps_rule(
      "a review only moves if it's handed back, or its reviewer is gone",
      rules.reviews_move_for_a_cause(before, after, tx),
    )
    proved require moves

    excused = tx.keeps_rule(
      "a review is excused just when leave moves it on, or it's handed back while winding down",
      rules.excusals_have_a_cause(before, after, tx),
    )
    proved require excused

    standings_kept = tx.keeps_rule(
      "a hand-back while winding down leaves its reviewer as far from their share as they were",
      rules.excused_hand_backs_keep_standings(before, after, tx),
    )
    proved require standings_kept

    excusals_last = tx.keeps_rule(
      "what's excused stays until its change is withdrawn",
      rules.excusals_last_until_withdrawal(before, after),
    )
    proved require excusals_last

    // ## Keeping every change settled

    tx.guard_rule("a review goes to whoever is due", turn_order.was_followed(before, after, tx))

    settled = tx.keeps_rule(
      "no review is left with someone who is gone, or waits while someone can take it",
      rules.open_changes_are_settled(before, after, tx),
    )
    proved require settled

    delays = tx.keeps_rule(
      "a change is delayed once nobody can take it or its reviewer goes, and stays so",
      rules.delays_have_a_cause(before, after, tx),
    )
    proved require delays

    alarm = tx.keeps_rule(
      "the alarm is set for the team's midnight",
      rules.alarm_is_set(before, after, tx),
    )
    proved require alarm

    // ## The books

    // These rest on the rows that a transaction starts from, which `invariants` has tested.
    if not tx.skips_proof {
      proved require if shares_are_fair(before) { shares_are_fair(after) }
      proved require if shares_are_fair(before) { divided_when_dealt }
      proved require if totals_are_right(before) { totals_are_right(after) }
    }
  }

  // These are tested on all the saved rows too, when a new release starts.
  fn invariants(before: State, after: State, edit checks: saved_state.Checks) {
    // ## Limits on each person

    not_own = checks.keeps_rule(
      "nobody reviews their own change",
      rules.nobody_reviews_their_own(before, after),
    )
    proved require not_own

    within_limit = checks.keeps_rule(
      "nobody holds more than three open delayed changes",
      rules.nobody_holds_a_backlog(before, after),
    )
    proved require within_limit

    few_pauses = checks.keeps_rule(
      "nobody pauses on more than two of any seven days in a row",
      rules.pauses_are_few(before, after),
    )
    proved require few_pauses

    // ## The books

    checks.guard_rule(
      "a change's shares add up to its weight",
      rules.weights_are_whole(before, after),
    )
    checks.guard_rule(
      "nobody has share for a day when they were away",
      rules.no_share_while_away(before, after),
    )
    are_equal = rules.shares_are_equal(before, after)
    checks.guard_rule("a weight is divided equally", are_equal)

    // So a release only starts on shares that the proofs in `rules` can rely on.
    if checks.have_passed() and are_equal {
      proved require if shares_are_fair(before) { shares_are_fair(after) }
    }

    checks.guard_rule("each total of shares is right", rules.shares_add_up(before, after))
    checks.guard_rule("each total of work taken is right", rules.work_adds_up(before, after))
    checks.guard_rule("each total of work excused is right", rules.excusals_add_up(before, after))
  }
}

pub fn State.name_of(self, id: Str) -> Text { @teammates.get(id)?.name else "" }

pub fn State.record(edit self, change_id: Int, at: Moment, take what: Happening) {
  @history.insert((change_id, @history.count_under(change_id)), Event { at, what })
}
