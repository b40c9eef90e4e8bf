import calls { Seen }
import tasks
import server/scenarios { anonymous, kill, start, wait }
import ./absences
import ./main { play }
import ./people
import ./reviews
import ./team { away, enter, new_team, reviewing }
import ./users { invited, signed_in }

with scenarios

test "one large review is worth eight small ones" {
  play(() => {
    team = new_team()
    expect enter(team.ann, :large) == "bo"
    for _ in 0..8 { expect enter(team.ann, :small) == "cy" }

    // They're now tied, and Bo has waited longer.
    expect enter(team.ann, :small) == "bo"
  })
}

test "a tie goes by the wait, and not by who was invited first" {
  play(() => {
    team = new_team()
    expect enter(team.ann, :small) == "bo"
    expect enter(team.ann, :medium) == "cy"
    for _ in 0..2 { expect enter(team.ann, :small) == "bo" }
    expect enter(team.ann, :small) == "cy"
  })
}

test "among those who have never had a review, a tie goes by each one's latest invitation" {
  play(() => {
    lead = signed_in("admin")
    lead.send(Server.people.invite("ann", "ann@example.com", :member))
    wait(1m)
    for name in ["bo", "ann"] { _ = invited(name) }
    expect enter(lead, :small) == "bo"
  })
}

test "an author is passed over, even when they're furthest below their share" {
  play(() => {
    team = new_team()
    expect enter(team.ann, :large) == "bo"
    expect enter(team.cy, :small) == "ann"
  })
}

test "nobody is dealt a review while they're off the rota, disabled or only invited" {
  play(() => {
    team = new_team()
    team.lead.send(Server.people.set_on_rota(team.bo_id, false))
    team.lead.send(Server.people.set_disabled(team.cy_id, true))
    team.lead.send(Server.people.invite("di", "di@example.com", :member))
    expect enter(team.ann, :small) == "nobody"
    expect anonymous().send(Server.reviews.enter("Hi", none, :small)) fails e
      and e.kind is :signed_out
  })
}

test "a newcomer starts even, and doesn't have to catch up" {
  play(() => {
    team = new_team()
    for _ in 0..4 { _ = enter(team.ann, :large) }
    _ = invited("di")
    expect List.filled_by(4, _ => enter(team.ann, :small)) == ["di", "bo", "cy", "di"]
  })
}

test "changes that arrive together are dealt one after the other" {
  play(() => {
    team = new_team()
    entering = Server.reviews.enter("A change", none, :medium)
    entered = simulate(only: [], () => tasks.map_index(6, _ => team.lead.send(entering)))
    in_order = entered.sorted_by(it => it.id).map(it => "{it.id} {it.reviewer else ""}")
    expect in_order == ["1 ann", "2 bo", "3 cy", "4 ann", "5 bo", "6 cy"]
  })
}

test "a change is dealt once, even if it's sent again after the server is killed" {
  play(() => {
    team = new_team()
    same_call = team.ann.with_header("idempotency-key", "first")
    expect enter(same_call, :large) == "bo"
    kill()
    start([])
    expect enter(same_call, :large) == "bo"
    second = team.ann.send(Server.reviews.enter("Another", none, :small))
    expect second.id == 2 and second.reviewer == "cy"
  })
}

// Leads are trusted with both, and README.md gives this as a limit.
test "a lead gets the reviewer they want, by a brief change to the rota or the absences" {
  play(() => {
    team = new_team()
    if each(true, false) {
      team.lead.send(Server.people.set_on_rota(team.ann_id, false))
      _ = enter(team.lead, :large)
      team.lead.send(Server.people.set_on_rota(team.ann_id, true))
    } else {
      expect enter(team.lead, :large) == "ann"
      team.lead.send(Server.absences.remove(Seen.of(away(team, team.ann_id, 1, 1))))
    }

    expect reviewing(team.bo) == [1]
  })
}
