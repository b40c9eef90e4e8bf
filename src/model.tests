// Compares the server with a slow, plain rota that's written from NOTES.md, over many random steps.
// The model keeps no totals, and counts in sixths of a point. People are 0 to 2, and the lead is 3.
import calls { Seen }
import random
import server/scenarios { TestClient, wait }
import ../share/sizes { ChangeSize }
import ./absences { Absence }
import ./main { play }
import ./people
import ./reviews
import ./team { Team, away, enter, figures, hand_back_turn, new_team, reviewing }

data Entry {
  author: Int,
  sixths: Int,
  is_open: Bool = true,
  reviewer: Int? = none,
  turn: Int = 0,
  declined: List<Int> = [],
  sharers: List<Int> = [],
  shared_on: Int = 0,
}

data Leave { person: Int, first: Int, last: Int, saved: Absence }

data Model {
  entries: List<Entry> = [],
  leaves: List<Leave> = [],
  on_rota: List<Bool> = [true, true, true],
  today: Int = 1,
  turns: Int = 0,
}

const everyone: List<Int> = [0, 1, 2]

fn Model.is_away(self, person: Int, day: Int) -> Bool {
  @leaves.any(it => it.person == person and it.first <= day <= it.last)
}

fn Model.sharers(self, entry: Entry) -> List<Int> {
  entry.sharers.filter(person => not @is_away(person, entry.shared_on))
}

fn Model.share(self, person: Int) -> Int {
  @entries.filter(it => @sharers(it).has(person)).sum(it => it.sixths / @sharers(it).size)
}

fn Model.reviews(self, person: Int) -> List<Entry> { @entries.filter(it => it.reviewer == person) }
fn Model.taken(self, person: Int) -> Int { @reviews(person).sum(it => it.sixths) }
fn Model.last_turn(self, person: Int) -> Int { @reviews(person).map(it => it.turn).max() else 0 }

fn Model.deal_all(edit self) {
  for i in 0..@entries.size {
    if @entries[i].is_open and @entries[i].reviewer is some(person) and @is_away(person, @today) {
      @entries[i].reviewer = none
    }
  }

  for i in 0..@entries.size {
    if @entries[i].is_open and @entries[i].reviewer is none { @deal(i) }
  }
}

fn Model.deal(edit self, i: Int) {
  entry = copy @entries[i]
  present = everyone.filter(it => @on_rota[it] and not @is_away(it, @today))
  able = present.filter(it => it != entry.author and not entry.declined.has(it))
  if able.is_empty() { return }
  if @sharers(entry).is_empty() {
    @entries[i] = Entry { ..entry, sharers: able, shared_on: @today }
  }

  @entries[i].reviewer = able.min_by(it => (@taken(it) - @share(it), @last_turn(it), it))
  @turns += 1
  @entries[i].turn = @turns
}

fn client(team: Team, person: Int) -> TestClient { [team.ann, team.bo, team.cy, team.lead][person] }

// Each of these steps is taken on the server and in the model.

fn enter_change(team: Team, edit model: Model, edit dice: random.Rng) {
  (author, size) = (dice.below(4), dice.below(3))
  _ = enter(client(team, author), ChangeSize.all[size])
  model.entries.push(Entry { author, sixths: [6, 18, 48][size] })
}

fn act_on_change(team: Team, edit model: Model, edit dice: random.Rng) {
  id = model.entries.size - dice.below(4)
  if id < 1 or not model.entries[id - 1].is_open { return }
  edit entry = model.entries[id - 1]
  match (copy entry.reviewer, dice.below(5)) {
    (some(reviewer), 0 | 1) => {
      client(team, reviewer).send(Server.reviews.finish(id))
      entry.is_open = false
    }
    (some(reviewer), 2 | 3) => {
      _ = client(team, reviewer).send(hand_back_turn(id, entry.turn))
      entry.declined.push(reviewer)
      entry.reviewer = none
    }
    else => {
      client(team, entry.author).send(Server.reviews.withdraw(id))
      entry = Entry { author: entry.author, sixths: 0, is_open: false }
    }
  }
}

// Records an absence, or removes one that's in its way.
fn change_leave(team: Team, edit model: Model, edit dice: random.Rng) {
  (person, first) = (dice.below(3), max(1, model.today - 2 + dice.below(5)))
  last = first + dice.below(3)
  if model.leaves.find_where(it => it.person == person and it.first <= last and first <= it.last)
      is some(i) {
    team.lead.send(Server.absences.remove(Seen.of(model.leaves.remove(i).saved)))
  } else {
    saved = away(team, [team.ann_id, team.bo_id, team.cy_id][person], first, last)
    model.leaves.push(Leave { person, first, last, saved })
  }
}

fn change_rota(team: Team, edit model: Model) {
  model.on_rota[2] = not model.on_rota[2]
  team.lead.send(Server.people.set_on_rota(team.cy_id, model.on_rota[2]))
}

fn pass_a_day(edit model: Model) {
  wait(24h)
  model.today += 1
}

fn expect_agreement(team: Team, model: Model) {
  expect figures(team)
    == everyone.map(it => (F64(model.share(it)) / 6.0, F64(model.taken(it)) / 6.0))
  ids = List.filled_by(model.entries.size, i => i + 1)
  for person in everyone {
    held =
      ids.filter(id => model.entries[id - 1].is_open and model.entries[id - 1].reviewer == person)
    expect reviewing(client(team, person)) == held
  }
}

test "the server deals as the plain model does" with scenarios {
  set_time_limit(5m)
  play(() => {
    team = new_team()
    var model = Model {}, dice = random.new(each(1..=12))
    for _ in 0..120 {
      match dice.below(12) {
        0..=3 => enter_change(team, edit model, edit dice)
        4..=7 => act_on_change(team, edit model, edit dice)
        8 | 9 => change_leave(team, edit model, edit dice)
        10 => change_rota(team, edit model)
        else => pass_a_day(edit model)
      }

      model.deal_all()
      expect_agreement(team, model)
    }
  })
}
