import calls { Seen }
import server/scenarios { Checkpoint, checkpoint, kill, set_peer, start, wait }
import ./absences
import ./inbox { mail_to, takings_mailed_to }
import ./main { play }
import ./people
import ./reviews
import ./team { away, enter, figures, hand_back, new_team, reviewing, team_after_cy_went }

with scenarios

test "each reviewer is mailed when it's their turn, and the author when it's done" {
  play(() => {
    (team, since) = (new_team(), checkpoint())
    _ = enter(team.ann, :small)
    wait(1m)
    _ = hand_back(team.bo, 1)
    wait(1m)
    team.cy.send(Server.reviews.finish(1))
    wait(1m)
    for name in ["bo", "cy"] {
      expect mail_to(name, since) == ["It's your turn to review this change."]
    }

    expect mail_to("ann", since) == ["The review of your change is finished."]
    expect since.outgoing_calls("MAIL").all(it => it.body.contains("https://app.example/changes/1"))
  })
}

test "a withdrawal is mailed to the author and the reviewer, but not to whoever did it" {
  play(() => {
    team = new_team()
    for _ in 0..2 { _ = enter(team.ann, :large) }
    wait(1m)
    (since, is_by_bo) = (checkpoint(), each(true, false))
    (caller, name) = if is_by_bo { (copy team.bo, "bo") } else { (copy team.lead, "Admin") }
    caller.send(Server.reviews.withdraw(1))
    wait(1m)
    expect mail_to("ann", since) == ["Your change has been withdrawn by {name}."]
    expect mail_to("bo", since)
      == if is_by_bo {
        []
      } else {
        ["This change has been withdrawn, so you needn't review it."]
      }

    expect mail_to("admin", since) == [] and mail_to("cy", since) == []
  })
}

test "an author is mailed when a lead withdraws their waiting change, and not when they do" {
  play(() => {
    team = new_team()
    for id in [team.bo_id, team.cy_id] { _ = away(team, id, 1, 1) }
    for _ in 0..2 { _ = enter(team.ann, :small) }
    since = checkpoint()
    team.ann.send(Server.reviews.withdraw(1))
    wait(1m)
    expect since.outgoing_calls("MAIL").is_empty()
    team.lead.send(Server.reviews.withdraw(2))
    wait(1m)
    expect mail_to("ann", since) == ["Your change has been withdrawn by Admin."]
    expect since.outgoing_calls("MAIL").size == 1
  })
}

test "a mail that's held up doesn't ask for a review that has been finished" {
  play(() => {
    team = new_team()
    set_peer("smtp", :down)
    _ = enter(team.ann, :small)
    wait(1m)
    team.bo.send(Server.reviews.finish(1))
    since = checkpoint()
    set_peer("smtp", :ok)
    wait(30m)
    expect mail_to("bo", since) == []
    expect mail_to("ann", since) == ["The review of your change is finished."]
  })
}

type Meanwhile = nothing | finish | hand_back | withdraw | absence | off_rota

test "a mail that's held up says that it's your turn just if the review is still on your desk" {
  play(() => {
    team = new_team()
    set_peer("smtp", :down)
    _ = enter(team.ann, :small)
    wait(1m)
    match each(Meanwhile.all) {
      :nothing => {}
      :finish => team.bo.send(Server.reviews.finish(1))
      :hand_back => _ = hand_back(team.lead, 1)
      :withdraw => team.lead.send(Server.reviews.withdraw(1))
      :absence => _ = away(team, team.bo_id, 1, 1)
      :off_rota => team.lead.send(Server.people.set_on_rota(team.bo_id, false))
    }

    since = checkpoint()
    set_peer("smtp", :ok)
    wait(30m)
    for (name, person) in [("bo", team.bo), ("cy", team.cy)] {
      expect mail_to(name, since).count(it => it.contains("your turn")) == reviewing(person).size
    }
  })
}

test "someone is mailed when a lead hands their review back, and not when they do" {
  play(() => {
    (team, since) = (new_team(), checkpoint())
    for _ in 0..4 { _ = enter(team.ann, :large) }
    _ = away(team, team.bo_id, 2, 5)
    _ = hand_back(team.bo, 1)
    _ = hand_back(team.lead, 3)
    wait(120h)
    expect takings_mailed_to("bo", since) == ["#3 A hand-back by Admin"]
    expect takings_mailed_to("cy", since) == []
  })
}

test "someone is mailed for each review that an absence takes, even if it's removed at once" {
  play(() => {
    team = new_team()
    for _ in 0..4 { _ = enter(team.ann, :large) }
    wait(24h)
    since = checkpoint()
    team.lead.send(Server.absences.remove(Seen.of(away(team, team.bo_id, 2, 2))))
    wait(1m)
    expect reviewing(team.cy) == [1, 2, 3, 4] and figures(team.bo) == "16 / 0 / 16"
    expect takings_mailed_to("bo", since) == ["#1 An absence", "#3 An absence"]
    expect mail_to("bo", since).size == 2
  })
}

test "they're mailed once, even if the change then waits and is dealt later" {
  play(() => {
    since = checkpoint()
    team = team_after_cy_went()
    all_ten = List.filled_by(10, i => "#{i + 1} An absence").sorted()
    expect takings_mailed_to("cy", since) == all_ten
    team.bo.send(Server.reviews.finish(1))
    wait(120h)
    expect takings_mailed_to("cy", since) == all_ten
  })
}

test "nobody is mailed about the reviews that their disabled account loses" {
  play(() => {
    team = new_team()
    _ = away(team, team.bo_id, 1, 1)
    for _ in 0..5 { _ = enter(team.ann, :medium) }
    wait(24h)
    since = checkpoint()
    team.lead.send(Server.people.set_disabled(team.cy_id, true))
    wait(1m)
    expect mail_to("cy", since) == []
  })
}

test "nobody is told that a review was taken if it's dealt straight back to them" {
  play(() => {
    (team, since) = (new_team(), checkpoint())
    _ = away(team, team.cy_id, 2, 2)
    expect enter(team.ann, :small) == "bo"
    wait(24h)
    _ = away(team, team.bo_id, 1, 1)
    wait(1m)
    expect reviewing(team.bo) == [1]
    expect figures(team.bo) == "0 / 1 / 0" and figures(team.cy) == "1 / 0 / 0"
    expect takings_mailed_to("bo", since) == []
  })
}

// What may follow, once an absence has passed Bo's review to Cy, and the mail that Bo is then due.
table Sequel      | is_returned: Bool | cause: Str? {
  nothing         | false             | "An absence"
  restart         | false             | "An absence"
  cy_finishes     | false             | "An absence"
  withdrawal      | false             | "An absence"
  disabling       | false             | none
  bo_keeps_it     | true              | none
  bo_finishes     | true              | none
  bo_hands_back   | true              | none
  lead_hands_back | true              | "A hand-back by Admin"
  second_absence  | true              | "An absence"
}

test "a mail that's held up says once that a review was taken, unless it has come back since" {
  play(() => {
    team = new_team()
    set_peer("smtp", :down)
    _ = enter(team.ann, :small)
    team.lead.send(Server.absences.remove(Seen.of(away(team, team.bo_id, 1, 1))))
    wait(1m)
    sequel = each(Sequel.all)
    if sequel.is_returned { expect hand_back(team.cy, 1, reason: "It's Bo's") == "bo" }
    match sequel {
      :nothing | :bo_keeps_it => {}
      :restart => {
        kill()
        start([])
      }
      :cy_finishes => team.cy.send(Server.reviews.finish(1))
      :withdrawal => team.cy.send(Server.reviews.withdraw(1))
      :disabling => team.lead.send(Server.people.set_disabled(team.bo_id, true))
      :bo_finishes => team.bo.send(Server.reviews.finish(1))
      :bo_hands_back => _ = hand_back(team.bo, 1)
      :lead_hands_back => _ = hand_back(team.lead, 1)
      :second_absence => _ = away(team, team.bo_id, 1, 1)
    }

    since = checkpoint()
    set_peer("smtp", :ok)
    wait(30m)
    expect takings_mailed_to("bo", since) == if sequel.cause is some(it) { ["#1 {it}"] } else { [] }
  })
}
