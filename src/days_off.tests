// Working weeks, and what happens on someone's day off.
import calls { Edit }
import json
import test_tabs { css }
import time { Date }
import server/scenarios { wait }
import ../share/week { Week, all_seven }
import ./absences { Details }
import ./main { play }
import ./people
import ./reviews
import ./team {
  Team, away, enter, figures, hand_back, march, move_to, new_team, reviewing, week_of, works,
}
import ./users { id_of }

with scenarios, test_tabs

// What Ann is told about days off, on her desk and on the screen of change 1.
fn notes(team: Team) -> List<Text> {
  tab = team.ann.open_tab("/")
  var shown = tab.texts(css("#authored .day-off"))
  tab.visit("/changes/1")
  shown += tab.texts(css(".alert"))
  tab.close()
  shown
}

test "nobody is dealt a review on their day off, or gathers share, but they keep what they hold" {
  play(() => {
    team = new_team()
    works(team, team.bo_id, :monday, :wednesday)
    wait(48h)
    expect List.filled_by(2, _ => enter(team.ann, :large)) == ["bo", "cy"]
    expect notes(team) == []
    wait(24h)
    expect List.filled_by(2, _ => enter(team.ann, :medium)) == ["cy", "cy"]
    expect reviewing(team.bo) == [1]
    expect figures(team.bo) == "8 / 8 / 0" and figures(team.cy) == "14 / 14 / 0"
    note = "bo has today off. Their next working day is Mar 8, 2027."
    expect notes(team) == [note, note]
    wait(96h)
    expect List.filled_by(2, _ => enter(team.ann, :small)) == ["bo", "cy"]
  })
}

test "only a lead edits a week, which applies at once and alters no earlier figure" {
  play(() => {
    team = new_team()
    expect enter(team.ann, :medium) == "bo"
    shorter = week_of(:tuesday, :friday)
    shortening = Server.people.set_week(team.bo_id, Edit.of(all_seven, shorter))
    expect team.bo.send(shortening) fails e and e.kind is :forbidden
    saved = json.encode(all_seven)
    emptying = `{"id":"` + team.bo_id + `","edited":{"was":` + saved + `,"now":{"days":[]}}}`
    refusal =
      team.lead.with_header("idempotency-key", "empty").post("/_calls/people/set_week", emptying)
    expect refusal.status() == 400 and refusal.body.contains("Choose from one to seven days.")
    _ = team.lead.send(shortening)
    expect reviewing(team.bo) == [1] and figures(team.bo) == "1.5 / 3 / 0"
    expect List.filled_by(2, _ => enter(team.ann, :large)) == ["cy", "cy"]
    expect figures(team.cy) == "17.5 / 16 / 0"
    _ = team.lead.send(Server.people.set_week(team.bo_id, Edit.of(shorter, all_seven)))
    expect figures(team.bo) == "1.5 / 3 / 0" and figures(team.cy) == "17.5 / 16 / 0"
  })
}

test "a week with no days can't be read from a request" {
  expect json.try_decode<Week>(`{"days":["monday"]}`) == week_of(:monday, :monday)
  expect json.try_decode<Week>(`{"days":[]}`) is none
}

test "a change waits through everyone's days off, until midnight or until a week is edited" {
  play(() => {
    team = new_team()
    for id in [team.bo_id, team.cy_id] { works(team, id, :tuesday, :friday) }
    expect enter(team.ann, :large) == "nobody"
    if each(true, false) {
      works(team, team.cy_id, :monday, :friday)
      expect reviewing(team.cy) == [1] and figures(team.cy) == "8 / 8 / 0"
    } else {
      wait(15h)
      expect reviewing(team.bo) == [1] and figures(team.bo) == "4 / 8 / 0"
    }
  })
}

test "someone may finish, hand back or withdraw on their day off" {
  play(() => {
    team = new_team()
    for _ in 0..5 { _ = enter(team.ann, :small) }
    works(team, team.bo_id, :tuesday, :friday)
    team.bo.send(Server.reviews.finish(1))
    expect hand_back(team.bo, 3) == "cy"
    team.bo.send(Server.reviews.withdraw(5))
    expect reviewing(team.bo) == [] and figures(team.bo) == "2 / 1 / 0"
  })
}

test "an absence on a day off still moves reviews on, and excuses them" {
  play(() => {
    team = new_team()
    works(team, team.bo_id, :monday, :monday)
    expect enter(team.ann, :large) == "bo"
    _ = away(team, team.bo_id, 3, 3)
    wait(48h)
    expect reviewing(team.cy) == [1] and figures(team.bo) == "4 / 0 / 8"
  })
}

test "a reviewer's next working day is never in their leave, and isn't given once they've finished" {
  play(() => {
    team = new_team()
    _ = enter(team.ann, :small)
    works(team, team.bo_id, :tuesday, :friday)
    _ = away(team, team.bo_id, 9, 9)
    _ = away(team, team.bo_id, 2, 5)
    note = "bo has today off. Their next working day is Mar 10, 2027."
      + " Their leave begins on Mar 2, 2027, and this review moves on then."
    expect notes(team) == [note, note]
    team.bo.send(Server.reviews.finish(1))
    expect notes(team) == []
  })
}

test "a reviewer who is away until the calendar ends has no next working day" {
  play(() => {
    team = new_team()
    _ = enter(team.ann, :small)
    works(team, team.bo_id, :tuesday, :friday)
    last = Date.of(9999, 12, 31) else panic("that's a date")
    _ = team.lead.send(Server.absences.record(team.bo_id, Details { first: march(2), last }))
    note = "bo has today off. Their leave begins on Mar 2, 2027, and this review moves on then."
    expect notes(team) == [note, note]
  })
}

test "a day off goes by the team's time zone" {
  play(() => {
    team = new_team()
    works(team, team.bo_id, :monday, :friday)
    _ = team.lead.send(move_to("Pacific/Honolulu"))  // It's still Sunday there.
    expect enter(team.ann, :small) == "cy" and figures(team.bo) == "0 / 0 / 0"
  })
}

test "someone who is invited again keeps their week" {
  play(() => {
    team = new_team()
    inviting = Server.people.invite("di", "di@example.com", :member)
    team.lead.send(inviting)
    works(team, id_of(team.lead, "di"), :tuesday, :friday)
    team.lead.send(inviting)
    weeks = team.lead.send(Server.people.list()).filter(it => it.name == "di").map(it => it.week)
    expect weeks == [week_of(:tuesday, :friday)]
  })
}
