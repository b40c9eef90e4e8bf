// The lead's report of each person's share against the work that they took or were excused.
import fields
import time { Date }
import server/backend { Now, Staff }
import ../share/period { Period }
import ../share/spans { Span }
import ./calendar
import ./change { DivisionKey }
import ./fair
import ./ledger
import ./state { State }
import ./teammate { Teammate }
import ./trend { Amount }

pub type Presence = here | away | off_rota | left

// `standing` is for all time, since dealing goes by that. The other figures are for the report's
// period, and the states are today's. Amounts are in points.
pub data Reviewer {
  key id: Text,
  name: Text,
  presence: Presence,
  is_day_off: Bool,
  is_winding_down: Bool,
  is_paused: Bool,
  share: F64,
  taken: F64,
  excused: F64,
  standing: F64,
  open: Int,
  finished: Int,
  handed_back: Int,
  paused_days: Int,
  share_trend: List<F64>,
  taken_trend: List<F64>,
  excused_trend: List<F64>,
  absences: List<Period>,
}

pub Reviewer is fields.Fields

pub data Report { period: Period, reviewers: List<Reviewer> }

export query report(_: Staff, db: State, now: Now, span: Span) -> Report {
  period = period_of(db, span, calendar.day_at(db.zone, now))
  activities = activities_since(db, period.first)
  var reviewers = List<Reviewer>()
  for (id, teammate) in db.teammates.all().to_list() {
    if not teammate.takes_reviews() and not activities.has(id) { continue }
    reviewers.push(Reviewer(db, id, teammate, activities.get(id) else Activity {}, period))
  }

  Report { period, reviewers: reviewers.sorted_by(it => it.name.lower_ascii()) }
}

// It ends today, and leaves out the days before there was anything to count.
fn period_of(db: State, span: Span, today: Date) -> Period {
  // No share, review or pause is cut off, unless it's older than the span.
  claim every key: DivisionKey {
    if db.divisions.row(key) is some(it) { not is_cut_off(it.day, result, span) }
  }

  claim every id: Int {
    if db.changes.row(id)?.turn is some(it) { not is_cut_off(it.day, result, span) }
  }

  claim every key: DivisionKey {
    if db.excusals.row(key) is some(it) { not is_cut_off(it.day, result, span) }
  }

  claim every key: (Text, Date) {
    if db.pauses.row(key) is not none { not is_cut_off(key.1, result, span) }
  }

  first_day = min(first_active_day(db, today), first_paused_day(db, today))
  span_start = if span.days is some(days) { today.plus_days(1 - days) } else { none }
  Period { first: min(max(first_day, span_start else first_day), today), last: today }
}

spec fn is_cut_off(day: Date, period: Period, span: Span) -> Bool {
  is_too_old = span.days is some(days) and period.last.plus_days(1 - days) is some(it) and day < it
  day < period.first and not is_too_old
}

// A share needn't come first, since withdrawing a change keeps its hand-backs, and a new time zone
// can move the date back.
fn first_active_day(db: State, today: Date) -> Date {
  claim every key: DivisionKey {
    if db.divisions.row(key) is some(it) { result <= it.day }
  }

  claim every id: Int {
    if db.changes.row(id)?.turn is some(it) { result <= it.day }
  }

  claim every key: DivisionKey {
    if db.excusals.row(key) is some(it) { result <= it.day }
  }

  first_share = db.divisions.all_by(it => it.day).limit(1).values().first()?.day else today
  hand_backs = db.history.all_by(it => it.hand_backs).limit(1).values()
  first_hand_back = hand_backs.first().map(it => calendar.day_at(db.zone, it.at)) else today
  min(min(first_share, first_hand_back), first_dealt_day(db, today))
}

// Of the reviews that were taken or excused.
fn first_dealt_day(db: State, today: Date) -> Date {
  claim every id: Int {
    if db.changes.row(id)?.turn is some(it) { result <= it.day }
  }

  claim every key: DivisionKey {
    if db.excusals.row(key) is some(it) { result <= it.day }
  }

  var first = today
  for (_, change) in db.changes.all().to_list() { first = min(first, change.turn?.day else today) }
  for (_, excusal) in db.excusals.all().to_list() { first = min(first, excusal.day) }
  first
}

fn first_paused_day(db: State, today: Date) -> Date {
  claim every key: (Text, Date) { db.pauses.row(key) is none or result <= key.1 }

  var first = today
  for (_, day) in db.pauses.all().keys() { first = min(first, day) }
  first
}

data Activity {
  shares: List<Amount> = [],
  work: List<Amount> = [],
  excused: List<Amount> = [],
  finished: Int = 0,
  handed_back: Int = 0,
  paused_days: Int = 0,
}

// By person. A review counts on the day that it was dealt to them.
fn activities_since(db: State, first: Date) -> Map<Text, Activity> {
  var activities = Map<Text, Activity>()
  for row in db.shares.all() {
    share = row.value()
    if share.day < first { continue }
    edit activity = activities.get_or_insert(share.person_id, Activity {})
    activity.shares.push(Amount { day: share.day, units: share.units })
  }

  for row in db.changes.all() {
    change = row.value()
    turn = change.turn else continue
    if turn.day < first { continue }
    edit activity = activities.get_or_insert(turn.reviewer_id, Activity {})
    activity.work.push(Amount { day: turn.day, units: fair.weight(change.size) })
    if change.status is :finished { activity.finished += 1 }
  }

  for excusal in db.excusals.all().values() {
    if excusal.day < first { continue }
    edit activity = activities.get_or_insert(excusal.person_id, Activity {})
    activity.excused.push(Amount { day: excusal.day, units: excusal.units })
  }

  for id in hand_backs_since(db, first) {
    activities.get_or_insert(id, Activity {}).handed_back += 1
  }

  for (id, day) in db.pauses.all().keys() {
    if day >= first { activities.get_or_insert(id, Activity {}).paused_days += 1 }
  }

  activities
}

// The reviewer of each turn that was handed back.
fn hand_backs_since(db: State, first: Date) -> List<Text> {
  events = db.history.all_by(it => it.hand_backs).from(calendar.start_of(db.zone, first)).values()
  events.filter_map(event => if event.what is :handed_back(it) { it.reviewer_id } else { none })
}

fn Reviewer.new(
  db: State,
  id: Str,
  teammate: Teammate,
  activity: Activity,
  period: Period,
) -> Reviewer {
  Reviewer {
    id,
    name: teammate.name,
    presence: presence(teammate, is_away: calendar.is_away(db, id, period.last)),
    is_day_off: calendar.is_day_off(db, id, period.last),
    is_winding_down: calendar.is_winding_down(db, id, period.last),
    is_paused: calendar.is_paused(db, id, period.last),
    share: fair.to_points(activity.shares.sum(it => it.units)),
    taken: fair.to_points(activity.work.sum(it => it.units)),
    excused: fair.to_points(activity.excused.sum(it => it.units)),
    standing: fair.to_points(ledger.standing(db, id)),
    open: activity.work.size - activity.finished,
    finished: activity.finished,
    handed_back: activity.handed_back,
    paused_days: activity.paused_days,
    share_trend: trend.running_totals(activity.shares, period),
    taken_trend: trend.running_totals(activity.work, period),
    excused_trend: trend.running_totals(activity.excused, period),
    absences: calendar.absences_of(db, id).filter_map(it => it.within(period)),
  }
}

fn presence(teammate: Teammate, is_away: Bool) -> Presence {
  if teammate.has_left { return :left }
  if is_away { return :away }
  if teammate.is_on_rota { :here } else { :off_rota }
}
