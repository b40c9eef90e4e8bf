// Compares the server with a slow, plain rota that's written from NOTES.md, over many random steps.
// The model keeps no totals, and knows each person by their place in `names`.
import calls { Edit, ExportCall, Seen }
import random
import server/scenarios { Checkpoint, TestClient, anonymous, checkpoint, kill, start, wait }
import ../share/sizes { ChangeSize }
import ../share/week { Week, Weekday }
import ./absences { Absence, Details, ZoneChoice }
import ./desk
import ./fairness
import ./inbox { mailed_code, takings_mailed_to }
import ./main { play }
import ./pauses
import ./people
import ./reset
import ./reviews
import ./summary { Ticket }
import ./team { enter, hand_back, march }
import ./users { id_of, invited, signed_in }

const names: List<Text> = ["admin", "ann", "bo", "cy", "di", "ed"]
const everyone: List<Int> = [0, 1, 2, 3, 4, 5]

const hours_ahead: List<(Text, Int)> = [
  ("UTC", 0), ("Asia/Tokyo", 9), ("Pacific/Kiritimati", 14), ("Pacific/Honolulu", -10),
]

fn is_lead(person: Int) -> Bool { person <= 1 }

type Account = uninvited | invited(code: Text) | active | disabled

data Person {
  account: Account = :uninvited,
  is_on_rota: Bool = true,
  weekdays: List<Int> = [0, 1, 2, 3, 4, 5, 6],  // Monday is 0, as is March 1.
  pauses: Map<Int, Bool> = Map(),               // by day, and false if it has been resumed
  invitation: Int = 0,
  invited_hour: Int = 0,
  hand_backs: Int = 0,
  takings: List<Text> = [],  // what they should have been mailed since the last comparison
  id: Text = "",
}

// Sixtieths of a point divide exactly among up to six people.
data Entry {
  author: Int,
  sixtieths: Int,
  is_open: Bool = true,
  reviewer: Int? = none,
  turn: Int = 0,
  dealt_on: Int = 0,
  declined: List<Int> = [],
  splits: List<Split> = [],
  excused: List<Int> = [],
  needs_cover: Bool = false,
  is_delayed: Bool = false,
}

data Split { among: List<Int>, day: Int }

data Leave { person: Int, first: Int, last: Int, saved: Absence }

// Hours and days count from the start of March 1.
data Model {
  people: List<Person>,
  entries: List<Entry> = [],
  leaves: List<Leave> = [],
  utc_hour: Int = 9,
  zone: Int = 0,
  turns: Int = 0,
  invitations: Int = 0,
  askings: Int = 0,
  excused_hand_backs: Int = 0,
}

fn Model.today(self) -> Int { (@utc_hour + hours_ahead[@zone].1).floor_div(24) }

fn Model.is_away(self, person: Int, day: Int) -> Bool {
  @leaves.any(it => it.person == person and it.first <= day <= it.last)
}

fn Model.away_through(self, person: Int) -> Int? {
  var back = @today()
  while @is_away(person, back) { back += 1 }
  if back == @today() { none } else { back - 1 }
}

fn Model.is_here(self, person: Int) -> Bool {
  @people[person].account is :active and not @is_away(person, @today())
}

fn Model.works_on(self, person: Int, day: Int) -> Bool {
  @people[person].weekdays.has(day.floor_mod(7))
}

fn Model.is_winding_down(self, person: Int) -> Bool {
  var next = @today() + 1
  while not @works_on(person, next) { next += 1 }
  @leaves.any(it => it.person == person and @today() < it.first <= next)
}

fn Model.is_at_work(self, person: Int) -> Bool {
  @people[person].is_on_rota and @is_here(person) and @works_on(person, @today())
}

fn Model.is_paused(self, person: Int) -> Bool { @people[person].pauses.get(@today()) == true }

fn Model.may_pause(self, person: Int) -> Bool {
  days = @people[person].pauses.keys().filter(it => it != @today()) + [@today()]
  @is_at_work(person) and days.all(first => days.count(it => first <= it < first + 7) <= 2)
}

fn Model.sharers(self, split: Split) -> List<Int> {
  split.among.filter(person => not @is_away(person, split.day))
}

fn Model.share(self, person: Int) -> Int {
  @entries.sum(entry => {
    groups = entry.splits.map(it => @sharers(it))
    groups.filter(it => it.has(person)).sum(it => entry.sixtieths / it.size)
  })
}

fn Model.reviews(self, person: Int) -> List<Entry> { @entries.filter(it => it.reviewer == person) }
fn Model.taken(self, person: Int) -> Int { @reviews(person).sum(it => it.sixtieths) }

fn Model.excused(self, person: Int) -> Int {
  @entries.sum(entry => entry.sixtieths * entry.excused.count(it => it == person))
}

fn Model.below(self, person: Int) -> Int { @share(person) - @taken(person) - @excused(person) }
fn Model.last_turn(self, person: Int) -> Int { @reviews(person).map(it => it.turn).max() else 0 }

// The numbers of the changes that this person has to review.
fn Model.held_by(self, person: Int) -> List<Int> {
  ids = List.filled_by(@entries.size, i => i + 1)
  ids.filter(id => @entries[id - 1].is_open and @entries[id - 1].reviewer == person)
}

fn Model.backlog(self, person: Int) -> Int {
  @reviews(person).count(it => it.is_open and it.is_delayed)
}

fn Model.hand_back(edit self, i: Int) {
  person = @entries[i].reviewer.take() else panic("it has a reviewer")
  @entries[i].declined.push(person)
  @people[person].hand_backs += 1
  if @is_winding_down(person) {
    @entries[i].excused.push(person)
    @entries[i].needs_cover = true
    @entries[i].is_delayed = true
    @excused_hand_backs += 1
  }
}

fn Model.deal_all(edit self) {
  reviewers = @entries.map(it => it.reviewer)
  for i in 0..@entries.size {
    person = @entries[i].reviewer else continue
    may_keep = @is_here(person) and not @is_away(person, @entries[i].dealt_on)
    if not @entries[i].is_open or may_keep { continue }
    @entries[i].reviewer = none
    @entries[i].is_delayed = true
    if @people[person].account is :active and not @is_away(person, @entries[i].dealt_on) {
      @entries[i].excused.push(person)
      @entries[i].needs_cover = true
    }
  }

  for i in 0..@entries.size {
    if @entries[i].is_open and @entries[i].reviewer is none { @deal(i) }
    person = reviewers[i] else continue
    if @entries[i].reviewer != person and @people[person].account is :active {
      @people[person].takings.push("#{i + 1} An absence")
    }
  }
}

fn Model.deal(edit self, i: Int) {
  var entry = copy @entries[i]
  present = everyone.filter(it => @is_at_work(it) and not @is_paused(it))
  willing = present.filter(it => it != entry.author and not entry.declined.has(it))
  var able = willing.filter(it => not entry.is_delayed or @backlog(it) < 3)
  if entry.sixtieths > 60 and able.any(it => not @is_winding_down(it)) {
    able.retain(it => not @is_winding_down(it))
  }

  if able.is_empty() {
    @entries[i].is_delayed = true
    return
  }

  split = Split { among: able, day: @today() }
  if entry.splits.is_empty() or entry.needs_cover {
    entry.splits.push(split)
  } else if @sharers(entry.splits[entry.splits.size - 1]).is_empty() {
    entry.splits[entry.splits.size - 1] = split
  }

  @entries[i] = Entry { ..entry, needs_cover: false }
  @entries[i].reviewer = able.min_by(it => (-@below(it), @last_turn(it), @people[it].invitation))
  @turns += 1
  @entries[i].turn = @turns
  @entries[i].dealt_on = @today()
}

// Each of its steps is taken on the server and in the model. It acts on the last `reach` changes.
data Trial {
  model: Model,
  clients: List<TestClient>,
  dice: random.Rng,
  compared_at: Checkpoint,
  reach: Int = 4,
}

// It starts with the admin, who is off the rota, and Ann and Bo.
fn Trial.new(seed: Int) -> Trial {
  var trial = Trial {
    model: Model { people: everyone.map(_ => Person {}) },
    clients: everyone.map(it => if it == 0 { signed_in("admin") } else { anonymous() }),
    dice: random.new(seed),
    compared_at: checkpoint(),
  }

  admin_id = id_of(trial.admin(), "admin")
  trial.model.people[0] = Person { account: :active, is_on_rota: false, id: admin_id }
  for person in [1, 2] {
    code = trial.invite(person)
    trial.accept(person, code)
  }

  wait(30m)  // Time then passes by whole hours, so no step falls on midnight itself.
  trial
}

fn Trial.admin(self) -> TestClient { @clients[0] }

fn Trial.pick(edit self, fits: fn(Account) -> Bool) -> Int {
  found = everyone.filter(it => fits(@model.people[it].account))
  found[@dice.below(found.size)]
}

// Sends a call, and expects it to be accepted or else refused with this status.
fn Trial.attempt<T: Owned>(
  self,
  caller: Int,
  call: ExportCall<T>,
  is_valid: Bool,
  refusal: Int,
) -> Bool {
  expect @clients[caller].post_call(call).status() == if is_valid { 200 } else { refusal }
  is_valid
}

fn Trial.enter_change(edit self) {
  (author, size) = (@pick(it => it is :active), @dice.below(3))
  _ = enter(@clients[author], ChangeSize.all[size])
  @model.entries.push(Entry { author, sixtieths: [60, 180, 480][size] })
}

// Its reviewer, or anyone at all, tries to finish a recent change, hand it back or withdraw it.
fn Trial.act_on_change(edit self) {
  id = @model.entries.size - @dice.below(@reach)
  if id < 1 { return }
  entry = copy @model.entries[id - 1]
  anyone = @pick(it => it is :active)
  caller = if entry.is_open and @dice.below(2) == 0 { entry.reviewer else anyone } else { anyone }
  is_reviewer = entry.is_open and entry.reviewer == caller
  match @dice.below(5) {
    0 | 1 => if @attempt(caller, Server.reviews.finish(id), is_reviewer, 403) {
      @model.entries[id - 1].is_open = false
    }
    2 | 3 => {
      stands_in =
        entry.is_open and entry.reviewer is not none and is_lead(caller) and caller != entry.author
      is_pausing = @dice.below(3) == 0
      ticket = Ticket { id, turn: entry.turn }
      handing_back = Server.reviews.hand_back(Seen.of(ticket), "No time", is_pausing)
      is_accepted = if is_pausing {
        may_pause = is_reviewer and @model.may_pause(caller)
        @attempt(caller, handing_back, may_pause, if is_reviewer { 400 } else { 403 })
      } else {
        @attempt(caller, handing_back, is_reviewer or stands_in, 403)
      }

      if is_accepted {
        if is_pausing { @model.people[caller].pauses[@model.today()] = true }
        @model.hand_back(id - 1)
        if entry.reviewer is some(reviewer) and reviewer != caller {
          lead = if caller == 0 { "Admin" } else { "ann" }
          @model.people[reviewer].takings.push("#{id} A hand-back by {lead}")
        }
      }
    }
    else => {
      may_withdraw = entry.is_open
        and if caller == entry.author {
          entry.reviewer is none
        } else {
          is_reviewer or is_lead(caller)
        }

      if @attempt(caller, Server.reviews.withdraw(id), may_withdraw, 403) {
        @model.entries[id - 1] = Entry { author: entry.author, sixtieths: 0, is_open: false }
      }
    }
  }
}

// If this entry has a reviewer, they hand it back.
fn Trial.decline(edit self, i: Int) {
  reviewer = @model.entries[i].reviewer else return
  _ = hand_back(@clients[reviewer], i + 1, seen: Ticket { id: i + 1, turn: @model.entries[i].turn })
  @model.hand_back(i)
  @model.deal_all()
}

// A lead, or anyone at all, tries to ask someone again, mostly for an open change that they
// declined.
fn Trial.ask_again(edit self) {
  all = List.filled_by(@model.entries.size, i => i)
  declined =
    all.filter(i => @model.entries[i].is_open and not @model.entries[i].declined.is_empty())
  choices = if declined.is_empty() or @dice.below(5) == 0 { all } else { declined }
  if choices.is_empty() { return }
  i = choices[@dice.below(choices.size)]
  entry = copy @model.entries[i]
  caller = if @dice.below(2) == 0 { 0 } else { @pick(it => it is :active) }
  askable = if entry.declined.is_empty() or @dice.below(5) == 0 { everyone } else { entry.declined }
  person = askable[@dice.below(askable.size)]

  may_ask = is_lead(caller) and caller != entry.author and entry.is_open and entry.reviewer is none
  asking = Server.reviews.ask_again(i + 1, @model.people[person].id)
  if @attempt(
    caller,
    asking,
    may_ask and entry.declined.has(person),
    if may_ask { 400 } else { 403 },
  ) {
    @model.entries[i].declined.retain(it => it != person)
    @model.askings += 1
  }
}

fn details(first: Int, last: Int) -> Details {
  dates = [first, last].map(day => march(1).plus_days(day) else panic("it's in 2027"))
  Details { first: dates[0], last: dates[1] }
}

// Up to three days, which may be over already or still to come.
fn Trial.pick_days(edit self) -> (Int, Int) {
  first = @model.today() - 3 + @dice.below(6)
  (first, first + @dice.below(3))
}

fn are_free(leaves: [Leave], person: Int, first: Int, last: Int) -> Bool {
  leaves.all(it => it.person != person or it.last < first or last < it.first)
}

fn Trial.record_leave(edit self) {
  person = @pick(it => it is not :uninvited)
  (first, last) = @pick_days()
  @send_away(person, first, last)
}

fn Trial.send_away(edit self, person: Int, first: Int, last: Int) {
  recording = Server.absences.record(@model.people[person].id, details(first, last))
  if are_free(@model.leaves, person, first, last) {
    @model.leaves.push(Leave { person, first, last, saved: @admin().send(recording) })
  } else {
    expect @admin().send(recording) fails e and e.kind is :invalid
  }
}

// Removes a recent absence, or tries to give it other days.
fn Trial.change_leave(edit self) {
  i = @model.leaves.size - 1 - @dice.below(3)
  if i < 0 { return }
  var leave = @model.leaves.remove(i)
  if @dice.below(3) == 0 {
    return @admin().send(Server.absences.remove(Seen.of(leave.saved)))
  }

  (first, last) = @pick_days()
  edited = Edit.of(leave.saved.details, details(first, last))
  updating = Server.absences.update(leave.saved.person_id, leave.saved.id, edited)
  if are_free(@model.leaves, leave.person, first, last) {
    (leave.first, leave.last, leave.saved.details) = (first, last, @admin().send(updating))
  } else {
    expect @admin().send(updating) fails e and e.kind is :invalid
  }

  @model.leaves.push(leave)
}

fn Trial.change_rota(edit self) {
  (chosen, is_on_rota) = (@pick(it => it is not :uninvited), @dice.below(3) > 0)
  @admin().send(Server.people.set_on_rota(@model.people[chosen].id, is_on_rota))
  @model.people[chosen].is_on_rota = is_on_rota
}

// About a third of its days are off.
fn Trial.change_week(edit self) {
  (chosen, kept) = (@pick(it => it is not :uninvited), @dice.below(7))
  var weekdays = List<Int>()
  for day in 0..7 {
    if day == kept or @dice.below(5) >= 2 { weekdays.push(day) }
  }

  weeks = [@model.people[chosen].weekdays, weekdays].map(days => Week {
    days: days.map(it => Weekday.all[it]),
  })

  _ = @admin().send(Server.people.set_week(@model.people[chosen].id, Edit.of(weeks[0], weeks[1])))
  @model.people[chosen].weekdays = weekdays
}

fn Trial.pause_or_resume(edit self) {
  (person, today) = (@pick(it => it is :active), @model.today())
  if @dice.below(3) == 0 {
    @clients[person].send(Server.pauses.resume())
    if @model.is_paused(person) { @model.people[person].pauses[today] = false }
  } else if @attempt(person, Server.pauses.pause(), @model.may_pause(person), 400) {
    @model.people[person].pauses[today] = true
  }
}

fn Trial.change_account(edit self) {
  person = 1 + @dice.below(5)
  id = copy @model.people[person].id
  match (copy @model.people[person].account, @dice.below(4)) {
    (:uninvited, _) | (:invited(_), 0) => _ = @invite(person)
    (:invited(_), 1) => {
      @admin().send(Server.people.withdraw(id))
      @model.people[person] = Person {}
      @model.leaves.retain(it => it.person != person)
    }
    (:invited(code), _) => @accept(person, code)
    (:active, _) => {
      @admin().send(Server.people.set_disabled(id, true))
      @model.people[person].account = :disabled
    }
    (:disabled, _) => {
      @admin().send(Server.people.set_disabled(id, false))
      @sign_in(person)
    }
  }
}

// Returns the code that they're mailed.
fn Trial.invite(edit self, person: Int) -> Text {
  (name, since) = (copy names[person], checkpoint())
  @admin().send(
    Server.people.invite(name, "{name}@example.com", if is_lead(person) { :lead } else { :member })
  )
  (code, id) = (mailed_code(name, since), id_of(@admin(), name))
  @model.invitations += 1
  @model.people[person] = Person {
    ..@model.people[person],
    account: :invited(code),
    invitation: @model.invitations,
    invited_hour: @model.utc_hour,
    id,
  }

  code
}

// An invitation lasts a week.
fn Trial.accept(edit self, person: Int, code: Str) {
  accepting = Server.reset.set_password(code, "a-password")
  if @model.utc_hour - @model.people[person].invited_hour < 7 * 24 {
    anonymous().send(accepting)
    @sign_in(person)
  } else {
    expect anonymous().send(accepting) fails e and e.code == "bad-link"
  }
}

fn Trial.sign_in(edit self, person: Int) {
  @clients[person] = signed_in(names[person])
  @model.people[person].account = :active
}

// This can move the team's date either way.
fn Trial.change_zone(edit self) {
  zone = @dice.below(hours_ahead.size)
  choices = [@model.zone, zone].map(it => ZoneChoice { zone: hours_ahead[it].0 })
  _ = @admin().send(Server.absences.set_zone(Edit.of(choices[0], choices[1])))
  @model.zone = zone
}

// Sometimes the server is down meanwhile. Otherwise it deals at each midnight, and there may be
// two.
fn Trial.pass_time(edit self) {
  (hours, is_down) = (1 + @dice.below(30), @dice.below(5) == 0)
  if is_down { kill() }
  wait(1h * hours - 1m)
  if is_down { start([]) }
  wait(1m)
  for _ in 0..hours {
    @model.utc_hour += 1
    if not is_down { @model.deal_all() }
  }
}

fn Trial.take_step(edit self) {
  match @dice.below(28) {
    0..=4 => @enter_change()
    5..=10 => @act_on_change()
    11 | 12 => @record_leave()
    13 | 14 => @change_leave()
    15..=17 => @change_account()
    18 => @change_rota()
    19 => @change_zone()
    20 => @change_week()
    21..=23 => @pause_or_resume()
    24 | 25 => @ask_again()
    else => @pass_time()
  }

  @model.deal_all()
}

fn Trial.expect_mail(edit self) {
  wait(2s)
  for person in everyone {
    expect takings_mailed_to(names[person], @compared_at) == @model.people[person].takings.sorted()
    @model.people[person].takings.clear()
  }

  @compared_at = checkpoint()
}

// The lead's report also has those who can't sign in to see their own desks.
fn Trial.expect_agreement(edit self) {
  @expect_mail()
  report = @admin().send(Server.fairness.report(:all_time))
  for person in everyone {
    points = (F64(@model.share(person)) / 60.0, F64(@model.taken(person)) / 60.0)
    held = @model.held_by(person)
    row = report.reviewers.first_where(it => it.id == @model.people[person].id)
    expect (row?.share else 0.0, row?.taken else 0.0) == points and (row?.open else 0) == held.size
    if row is some(listed) { expect listed.standing == F64(@model.below(person)) / 60.0 }
    expect (row?.finished else 0) == @model.reviews(person).count(it => not it.is_open)
    expect (row?.handed_back else 0) == @model.people[person].hand_backs
    expect (row?.paused_days else 0) == @model.people[person].pauses.size
    if row is some(listed) {
      expect listed.is_day_off == (not @model.works_on(person, @model.today()))
      expect listed.is_winding_down == @model.is_winding_down(person)
      expect listed.is_paused == @model.is_paused(person)
    }

    expect (row?.share_trend.last() else 0.0, row?.taken_trend.last() else 0.0) == points
    excused = F64(@model.excused(person)) / 60.0
    expect (row?.excused else 0.0) == excused and (row?.excused_trend.last() else 0.0) == excused
    if @model.people[person].account is :active {
      own = @clients[person].send(Server.desk.mine())
      expect (own.share, own.taken) == points and own.to_review.map(it => it.summary.id) == held
      expect own.excused == excused
      expect own.away_through == @model.away_through(person).map(day => details(day, day).last)
      expect own.standing == F64(@model.below(person)) / 60.0
    }
  }
}

test "the server deals as the plain model does" with scenarios {
  set_time_limit(10m)
  play(() => {
    var trial = Trial(each(1..=16))
    for _ in 0..240 {
      trial.take_step()
      trial.expect_agreement()
    }
  })
}

test "the server works off a backlog as the plain model does" with scenarios {
  set_time_limit(10m)
  play(() => {
    var trial = Trial { ..Trial(each(1..=8)), reach: 20 }
    for person in [1, 2] { trial.send_away(person, 0, person - 1) }
    for _ in 0..14 { trial.enter_change() }
    trial.model.deal_all()
    var fullest = 0
    for _ in 0..100 {
      trial.take_step()
      trial.expect_agreement()
      for person in everyone { fullest = max(fullest, trial.model.backlog(person)) }
    }

    expect fullest == 3
  })
}

test "the server asks people again as the plain model does" with scenarios {
  set_time_limit(10m)
  play(() => {
    var trial = Trial { ..Trial(each(1..=8)), reach: 8 }
    for _ in 0..8 { trial.enter_change() }
    trial.model.deal_all()
    for _ in 0..2 {
      for i in 0..8 { trial.decline(i) }
    }

    for _ in 0..80 {
      if trial.dice.below(3) == 0 { trial.ask_again() } else { trial.take_step() }
      trial.model.deal_all()
      trial.expect_agreement()
    }

    expect trial.model.askings > 0
  })
}

test "the server deals around someone's leave as the plain model does" with scenarios {
  set_time_limit(10m)
  play(() => {
    var trial = Trial { ..Trial(each(1..=8)), reach: 16 }
    trial.accept(3, trial.invite(3))
    for _ in 0..16 { trial.enter_change() }
    trial.model.deal_all()
    for person in [1, 2] { trial.send_away(person, person, 3) }
    for i in 0..6 { trial.decline(i) }
    for _ in 0..80 {
      if trial.dice.below(2) == 0 { trial.act_on_change() } else { trial.take_step() }
      trial.model.deal_all()
      trial.expect_agreement()
    }

    expect trial.model.excused_hand_backs > 0
  })
}
