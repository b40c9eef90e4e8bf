import server/scenarios { Checkpoint, checkpoint, set_peer, wait }
import ./main { play }
import ./people
import ./reviews
import ./team { away, enter, hand_back_turn, new_team, reviewing }

with scenarios

// The first line of each mail to this person.
pub fn mail_to(name: Str, since: Checkpoint) -> List<Text> {
  since.outgoing_calls("MAIL {name}@example.com").map(it => Text(it.body.lines()[0]))
}

test "each reviewer is mailed when it's their turn, and the author when it's done" {
  play(() => {
    (team, since) = (new_team(), checkpoint())
    _ = enter(team.ann, :small)
    wait(1m)
    _ = team.bo.send(hand_back_turn(1, 1))
    wait(1m)
    team.cy.send(Server.reviews.finish(1))
    wait(1m)
    for name in ["bo", "cy"] {
      expect mail_to(name, since) == ["It's your turn to review this change."]
    }

    expect mail_to("ann", since) == ["The review of your change is finished."]
    expect since.outgoing_calls("MAIL").all(it => it.body.contains("https://app.example/changes/1"))
  })
}

test "a withdrawal is mailed to the author and the reviewer, but not to whoever did it" {
  play(() => {
    team = new_team()
    for _ in 0..2 { _ = enter(team.ann, :large) }
    wait(1m)
    (since, is_by_bo) = (checkpoint(), each(true, false))
    (caller, name) = if is_by_bo { (copy team.bo, "bo") } else { (copy team.lead, "Admin") }
    caller.send(Server.reviews.withdraw(1))
    wait(1m)
    expect mail_to("ann", since) == ["Your change has been withdrawn by {name}."]
    expect mail_to("bo", since)
      == if is_by_bo {
        []
      } else {
        ["This change has been withdrawn, so you needn't review it."]
      }

    expect mail_to("admin", since) == [] and mail_to("cy", since) == []
  })
}

test "an author is mailed when a lead withdraws their waiting change, and not when they do" {
  play(() => {
    team = new_team()
    for id in [team.bo_id, team.cy_id] { _ = away(team, id, 1, 1) }
    for _ in 0..2 { _ = enter(team.ann, :small) }
    since = checkpoint()
    team.ann.send(Server.reviews.withdraw(1))
    wait(1m)
    expect since.outgoing_calls("MAIL").is_empty()
    team.lead.send(Server.reviews.withdraw(2))
    wait(1m)
    expect mail_to("ann", since) == ["Your change has been withdrawn by Admin."]
    expect since.outgoing_calls("MAIL").size == 1
  })
}

test "a mail that's held up doesn't ask for a review that has been finished" {
  play(() => {
    team = new_team()
    set_peer("smtp", :down)
    _ = enter(team.ann, :small)
    wait(1m)
    team.bo.send(Server.reviews.finish(1))
    since = checkpoint()
    set_peer("smtp", :ok)
    wait(30m)
    expect mail_to("bo", since) == []
    expect mail_to("ann", since) == ["The review of your change is finished."]
  })
}

type Meanwhile = nothing | finish | hand_back | withdraw | absence | off_rota

test "a mail that's held up says that it's your turn just if the review is still on your desk" {
  play(() => {
    team = new_team()
    set_peer("smtp", :down)
    _ = enter(team.ann, :small)
    wait(1m)
    match each(Meanwhile.all) {
      :nothing => {}
      :finish => team.bo.send(Server.reviews.finish(1))
      :hand_back => _ = team.lead.send(hand_back_turn(1, 1))
      :withdraw => team.lead.send(Server.reviews.withdraw(1))
      :absence => _ = away(team, team.bo_id, 1, 1)
      :off_rota => team.lead.send(Server.people.set_on_rota(team.bo_id, false))
    }

    since = checkpoint()
    set_peer("smtp", :ok)
    wait(30m)
    for (name, person) in [("bo", team.bo), ("cy", team.cy)] {
      expect mail_to(name, since).count(it => it.contains("your turn")) == reviewing(person).size
    }
  })
}
