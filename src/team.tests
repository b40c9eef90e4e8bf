// The team that most scenes start with, and what its people do. `Server.FILE.NAME(…)` makes the
// call that the page would. A client's `send` returns the result, or fails as it would on the page.
import calls { Edit, ExportCall, Seen }
import time { Date }
import server/scenarios { TestClient, wait }
import ../share/sizes { ChangeSize }
import ../share/week { Week, Weekday }
import ./absences { Absence, Details, ZoneChoice }
import ./change { Reason }
import ./desk
import ./pauses
import ./people
import ./reviews
import ./story
import ./summary { Ticket }
import ./users { invited, signed_in }

// Ann, Bo and Cy are on the rota, and were invited in that order. The lead isn't on it.
pub data Team {
  lead: TestClient,
  ann: TestClient,
  bo: TestClient,
  cy: TestClient,
  ann_id: Text,
  bo_id: Text,
  cy_id: Text,
}

pub fn new_team() -> Team {
  ((ann, ann_id), (bo, bo_id), (cy, cy_id)) = (invited("ann"), invited("bo"), invited("cy"))
  Team { lead: signed_in("admin"), ann, bo, cy, ann_id, bo_id, cy_id }
}

pub fn Team.members(self) -> List<TestClient> { [@ann, @bo, @cy] }

// Enters a change, and returns its reviewer's name, or "nobody".
pub fn enter(author: TestClient, size: ChangeSize, title: Str = "A change") -> Text {
  author.send(Server.reviews.enter(title, none, size)).reviewer else "nobody"
}

// Hands a change back, and returns who gets it, or "nobody". It's from a screen that's up to date,
// unless `seen` says what an older one showed.
pub fn hand_back(
  caller: TestClient,
  id: Int,
  reason: Reason = "I don't know this code",
  should_pause: Bool = false,
  seen: Ticket? = none,
) -> Text {
  ticket = seen else ticket_of(caller, id)
  caller.send(Server.reviews.hand_back(Seen.of(ticket), reason, should_pause)).reviewer
    else "nobody"
}

// What a change's screen would send to say which review is meant.
pub fn ticket_of(reader: TestClient, id: Int) -> Ticket {
  reader.send(Server.story.of_change(id)).card.summary.ticket
}

// Asks someone again for a change, and returns who gets it, or "nobody".
pub fn ask_again(caller: TestClient, id: Int, person_id: Str) -> Text {
  caller.send(Server.reviews.ask_again(id, person_id)).reviewer else "nobody"
}

// Makes a call, and returns the reason if it's refused.
pub fn refusal_of<T: Owned>(caller: TestClient, call: ExportCall<T>) -> Text? {
  _ = caller.send(call) catch e { return "{e.message}" }
  none
}

pub fn pause(person: TestClient) { person.send(Server.pauses.pause()) }
pub fn resume(person: TestClient) { person.send(Server.pauses.resume()) }

// This person's share, work taken and work excused, in points.
pub fn figures(person: TestClient) -> Text {
  own = person.send(Server.desk.mine())
  "{own.share} / {own.taken} / {own.excused}"
}

// The numbers of the changes that this person has to review.
pub fn reviewing(person: TestClient) -> List<Int> {
  person.send(Server.desk.mine()).to_review.map(it => it.summary.id)
}

// A scene starts on Monday, March 1, 2027, just after 09:00 UTC.
pub fn march(day: Int) -> Date { Date.of(2027, 3, day) else panic("that isn't in March") }

pub fn in_march(first: Int, last: Int) -> Details {
  Details { first: march(first), last: march(last) }
}

pub fn away(team: Team, person_id: Str, first: Int, last: Int) -> Absence {
  team.lead.send(Server.absences.record(person_id, in_march(first, last)))
}

pub fn move_to(zone: Str) -> ExportCall<ZoneChoice> {
  Server.absences.set_zone(Edit.of(ZoneChoice { zone: "UTC" }, ZoneChoice { zone }))
}

pub fn week_of(first: Weekday, last: Weekday) -> Week {
  Week { days: Weekday.all.filter(it => first.number <= it.number <= last.number) }
}

pub fn works(team: Team, person_id: Str, first: Weekday, last: Weekday) {
  everyone = team.lead.send(Server.people.list())
  person = everyone.first_where(it => it.id == person_id) else panic("not listed")
  _ = team.lead.send(Server.people.set_week(person_id, Edit.of(person.week, week_of(first, last))))
}

// Ann's large change is number 1. Bo has handed it back, and then Cy has, so it waits.
pub fn team_that_handed_back() -> Team {
  team = new_team()
  expect enter(team.ann, :large) == "bo"
  expect hand_back(team.bo, 1) == "cy"
  expect hand_back(team.cy, 1, reason: "I'm swamped") == "nobody"
  team
}

// Cy's leave has just begun, with ten large reviews still open. It's March 6, and Bo is back.
pub fn team_after_cy_went() -> Team {
  team = new_team()
  _ = away(team, team.bo_id, 1, 5)
  _ = away(team, team.cy_id, 6, 10)
  for _ in 0..10 { expect enter(team.ann, :large) == "cy" }
  wait(120h)
  team
}
