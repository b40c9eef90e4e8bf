import tasks
import server/scenarios { TestClient, wait }
import ./absences
import ./fairness
import ./main { play }
import ./reviews
import ./summary { Ticket }
import ./team {
  away, enter, figures, hand_back, move_to, new_team, pause, refusal_of, resume, reviewing, works,
}
import ./users { invited }

with scenarios

test "a weekend's changes are dealt as Monday begins, and to someone paused once they resume" {
  play(() => {
    team = new_team()
    for id in [team.bo_id, team.cy_id] { works(team, id, :monday, :friday) }
    wait(120h)
    for _ in 0..7 { expect enter(team.ann, :small) == "nobody" }
    wait(38h)
    expect reviewing(team.bo) == []
    wait(1h)
    expect reviewing(team.bo) == [1, 3, 5] and reviewing(team.cy) == [2, 4, 6]
    expect figures(team.bo) == "2.5 / 3 / 0" and figures(team.cy) == "3.5 / 3 / 0"
    pause(team.bo)
    team.bo.send(Server.reviews.finish(1))
    expect reviewing(team.bo) == [3, 5]
    resume(team.bo)
    expect reviewing(team.bo) == [3, 5, 7] and figures(team.bo) == "3.5 / 4 / 0"
  })
}

test "someone who hands back and pauses is left out until the next day" {
  play(() => {
    team = new_team()
    (di, _) = invited("di")
    expect enter(team.ann, :medium) == "bo"
    expect hand_back(team.bo, 1, should_pause: true) == "cy"
    expect List.filled_by(2, _ => enter(team.ann, :medium)) == ["di", "cy"]
    expect [team.bo, team.cy, di].map(figures) == ["1 / 0 / 0", "4 / 6 / 0", "4 / 3 / 0"]
    wait(24h)
    expect enter(team.ann, :small) == "bo"
  })
}

test "nothing is dealt between a hand-back and its pause" {
  play(() => {
    team = new_team()
    _ = away(team, team.bo_id, 1, 1)
    _ = away(team, team.cy_id, 1, 2)
    for _ in 0..4 { expect enter(team.ann, :small) == "nobody" }
    wait(24h)
    expect reviewing(team.bo) == [1, 2, 3]
    _ = hand_back(team.bo, 1, should_pause: true)
    expect reviewing(team.bo) == [2, 3] and figures(team.bo) == "3 / 2 / 0"
    wait(24h)
    expect reviewing(team.cy) == [1] and reviewing(team.bo) == [2, 3, 4]
    expect figures(team.bo) == "3.5 / 3 / 0" and figures(team.cy) == "0.5 / 1 / 0"
  })
}

fn until_march(day: Int) -> Text {
  "Nobody may pause on more than two of any seven days. You can pause again on Mar {day}, 2027."
}

test "nobody pauses on more than two of seven days, and a day counts once" {
  play(() => {
    team = new_team()
    pause(team.bo)
    resume(team.bo)
    pause(team.bo)
    wait(48h)
    pause(team.bo)
    wait(96h)
    expect enter(team.ann, :small) == "bo"
    expect refusal_of(team.bo, Server.pauses.pause()) == until_march(8)
    expect hand_back(team.bo, 1, should_pause: true) fails e and e.message == until_march(8)
    expect reviewing(team.bo) == [1]
    wait(24h)
    pause(team.bo)
    wait(24h)
    expect refusal_of(team.bo, Server.pauses.pause()) == until_march(10)
    wait(24h)
    pause(team.bo)
    report = team.lead.send(Server.fairness.report(:all_time))
    expect report.reviewers.map(it => it.paused_days) == [0, 4, 0]
  })
}

test "a day counts even if its pause was resumed, but resuming with no pause counts for nothing" {
  play(() => {
    team = new_team()
    for _ in 0..2 {
      pause(team.bo)
      for person in [team.bo, team.cy] { resume(person) }
      expect refusal_of(team.bo, Server.pauses.pause()) is none
      resume(team.bo)
      wait(24h)
    }

    expect refusal_of(team.bo, Server.pauses.pause()) == until_march(8)
      and refusal_of(team.cy, Server.pauses.pause()) is none
  })
}

test "nobody pauses while they're away, off the rota or on a day off" {
  play(() => {
    team = new_team()
    _ = away(team, team.bo_id, 1, 1)
    works(team, team.cy_id, :tuesday, :friday)
    expect refusal_of(team.bo, Server.pauses.pause()) == "You can't pause while you're away."
    expect refusal_of(team.cy, Server.pauses.pause()) == "You can't pause on your day off."
    expect refusal_of(team.lead, Server.pauses.pause())
      == "You can't pause while you're off the rota."
  })
}

test "nobody is paused by a hand-back that's refused, or by a lead's" {
  play(() => {
    team = new_team()
    (di, _) = invited("di", :lead)
    expect enter(team.ann, :medium) == "bo"
    wrong = Ticket { id: 1, turn: 2 }
    expect hand_back(team.bo, 1, should_pause: true, seen: wrong) fails e
      and e.code == "changed_elsewhere"
    expect hand_back(di, 1, should_pause: true) fails e and e.kind is :forbidden
    _ = enter(team.ann, :medium)
    expect reviewing(team.bo) == [1]
      and figures(team.bo) == "2 / 3 / 0"
      and figures(di) == "2 / 0 / 0"
  })
}

test "a pause stays with its date when the time zone changes" {
  play(() => {
    team = new_team()
    _ = team.lead.send(move_to("Pacific/Kiritimati"))
    wait(2h)  // It's now March 2 there, and March 1 in UTC.
    pause(team.bo)
    expect enter(team.ann, :small) == "cy"
    zones = ["Pacific/Kiritimati", "UTC"].map(it => absences.ZoneChoice { zone: "{it}" })
    _ = team.lead.send(Server.absences.set_zone(calls.Edit.of(zones[0], zones[1])))
    expect enter(team.ann, :small) == "bo"
    wait(24h)
    expect enter(team.ann, :large) == "cy" and figures(team.bo) == "0.5 / 1 / 0"
  })
}

test "the limit is as a count of each seven days has it" (flags: [Bool; 15]) {
  var db = State {}, days = List<Int>()
  for i, is_tried in flags {
    day = 8 + i * 4 % 15  // This tries March 8 to 22 out of order.
    with_day = days + [day]
    fits = with_day.all(first => with_day.count(it => first <= it < first + 7) <= 2)
    expect limit_allows(db, "bo", team.march(day)) == fits
    if is_tried and fits {
      db.pauses.put(("bo", team.march(day)), Pause {})
      days.push(day)
    }
  }
}

test "a change that arrives with a pause is dealt wholly before it or wholly after" {
  play(() => {
    team = new_team()
    _ = simulate(only: [], () => tasks.map_index(3, i => if i == 0 {
      _ = enter(team.ann, :large)
    } else {
      pause(team.bo)
    }))

    expect figures(team.bo) == if reviewing(team.bo) == [1] { "4 / 8 / 0" } else { "0 / 0 / 0" }
    expect enter(team.ann, :small) == "cy"
  })
}
