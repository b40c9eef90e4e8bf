import tasks
import server/scenarios { TestClient, checkpoint, wait }
import ./fairness
import ./inbox { mail_to }
import ./main { play }
import ./reviews
import ./story
import ./team {
  Team, ask_again, away, enter, figures, hand_back, new_team, pause, refusal_of, resume, reviewing,
  team_that_handed_back,
}
import ./users { invited }

with scenarios

const your_turn = "It's your turn to review this change."
const not_ruled_out = "That person isn't ruled out by a hand-back."

fn steps(team: Team) -> List<story.Step> { team.ann.send(Server.story.of_change(1)).steps }

// Ann's, Bo's and Cy's, in the lead's report.
fn hand_backs(team: Team) -> List<Int> {
  team.lead.send(Server.fairness.report(:all_time)).reviewers.map(it => it.handed_back)
}

test "someone who is asked again gets the change at once, and every hand-back is kept" {
  play(() => {
    team = team_that_handed_back()
    wait(1m)
    since = checkpoint()
    expect ask_again(team.lead, 1, team.cy_id) == "cy"
    wait(1m)
    expect mail_to("cy", since) == [your_turn] and since.outgoing_calls("MAIL").size == 1
    expect figures(team.bo) == "4 / 0 / 0" and figures(team.cy) == "4 / 8 / 0"
    expect steps(team)[2..].map(it => "{it.headline}: {it.detail}") == [
      "bo handed it back: “I don't know this code”",
      "Dealt to cy: Nobody else was present and eligible.",
      "cy handed it back: “I'm swamped”",
      "Admin asked cy again: ",
      "Dealt to cy: Nobody else was present and eligible.",
    ]
    expect hand_backs(team) == [0, 1, 1]

    expect enter(team.ann, :medium) == "bo"
    expect figures(team.bo) == "5.5 / 3 / 0" and figures(team.cy) == "5.5 / 8 / 0"
  })
}

test "only a lead asks again, for a waiting change, and only someone who handed it back" {
  play(() => {
    team = team_that_handed_back()
    for id in [team.bo_id, team.cy_id] {
      for caller in [team.ann, team.bo] {
        expect refusal_of(caller, Server.reviews.ask_again(1, id))
          == "Only a lead can ask someone again."
      }
    }

    for id in [team.ann_id, "stranger", ""] {
      expect refusal_of(team.lead, Server.reviews.ask_again(1, id)) == not_ruled_out
    }

    expect ask_again(team.lead, 2, team.bo_id) fails e and e.kind is :not_found
    expect ask_again(team.lead, 1, team.cy_id) == "cy"
    expect refusal_of(team.lead, Server.reviews.ask_again(1, team.bo_id))
      == "This change isn't waiting, since it has a reviewer."
    expect reviewing(team.cy) == [1]

    team.cy.send(Server.reviews.finish(1))
    expect refusal_of(team.lead, Server.reviews.ask_again(1, team.bo_id))
      == "This review has already been finished."
  })
}

test "nobody is asked again for a change that has been withdrawn" {
  play(() => {
    team = team_that_handed_back()
    team.ann.send(Server.reviews.withdraw(1))
    expect refusal_of(team.lead, Server.reviews.ask_again(1, team.bo_id))
      == "This change has been withdrawn."
  })
}

test "a lead can't ask anyone again for their own change, but another lead can" {
  play(() => {
    team = new_team()
    expect enter(team.lead, :large) == "ann"
    for person in [team.ann, team.bo, team.cy] { _ = hand_back(person, 1) }
    expect refusal_of(team.lead, Server.reviews.ask_again(1, team.bo_id))
      == "An author can't choose who reviews their change, so another lead has to ask."

    (di, di_id) = invited("di", :lead)
    expect hand_back(di, 1) == "nobody"
    (id, name) = each((copy team.bo_id, "bo"), (copy di_id, "di"))
    expect ask_again(di, 1, id) == name
  })
}

test "someone may hand a change back once more, and be asked again after that" {
  play(() => {
    team = team_that_handed_back()
    expect ask_again(team.lead, 1, team.bo_id) == "bo"
    expect hand_back(team.bo, 1, reason: "Still no") == "nobody"
    expect ask_again(team.lead, 1, team.bo_id) == "bo"
    team.bo.send(Server.reviews.finish(1))
    expect figures(team.bo) == "4 / 8 / 0" and hand_backs(team) == [0, 2, 1]
    expect steps(team).filter(it => it.headline == "bo handed it back").map(it => it.detail)
      == ["“I don't know this code”", "“Still no”"]
  })
}

test "a change waits for someone who is asked while paused, and goes to them the next day" {
  play(() => {
    team = team_that_handed_back()
    pause(team.bo)
    wait(1m)
    since = checkpoint()
    expect ask_again(team.lead, 1, team.bo_id) == "nobody"
    expect refusal_of(team.lead, Server.reviews.ask_again(1, team.bo_id)) == not_ruled_out
    wait(14h)
    expect reviewing(team.bo) == [] and since.outgoing_calls("MAIL").is_empty()
    wait(1h)
    expect reviewing(team.bo) == [1] and figures(team.bo) == "4 / 8 / 0"
    expect mail_to("bo", since) == [your_turn]
  })
}

test "a hand-back stays lifted while someone else who was asked holds the change" {
  play(() => {
    team = team_that_handed_back()
    pause(team.bo)
    expect ask_again(team.lead, 1, team.bo_id) == "nobody"
      and ask_again(team.lead, 1, team.cy_id) == "cy"
    wait(24h)
    expect reviewing(team.cy) == [1]
    expect hand_back(team.cy, 1, reason: "Still swamped") == "bo"
    expect figures(team.bo) == "4 / 8 / 0" and figures(team.cy) == "4 / 0 / 0"
  })
}

test "a change isn't kept for someone who was asked and can't take it yet" {
  play(() => {
    team = team_that_handed_back()
    pause(team.bo)
    expect ask_again(team.lead, 1, team.bo_id) == "nobody"
    (di, _) = invited("di")
    expect reviewing(di) == [1]
    resume(team.bo)
    expect reviewing(di) == [1]
    expect [di, team.bo, team.cy].map(figures) == ["0 / 8 / 0", "4 / 0 / 0", "4 / 0 / 0"]
  })
}

test "someone who was asked again is excused for leave, and the weight is divided once more" {
  play(() => {
    team = team_that_handed_back()
    expect ask_again(team.lead, 1, team.bo_id) == "bo"
    _ = away(team, team.bo_id, 2, 5)
    wait(24h)
    expect team.ann.send(Server.story.of_change(1)).card.summary.status is :waiting
    expect figures(team.bo) == "4 / 0 / 8"
    expect ask_again(team.lead, 1, team.cy_id) == "cy" and figures(team.cy) == "12 / 8 / 0"
  })
}

test "asking again lifts no hand-back from another change" {
  play(() => {
    team = team_that_handed_back()
    expect enter(team.ann, :large) == "bo"
    for person in [team.bo, team.cy] { _ = hand_back(person, 2) }
    expect ask_again(team.lead, 2, team.bo_id) == "bo"
    wait(24h)
    expect reviewing(team.bo) == [2] and reviewing(team.cy) == []
  })
}

test "someone who is asked again with three delayed changes gets it once they have room" {
  play(() => {
    team = team_that_handed_back()
    for person in [team.bo, team.cy] { pause(person) }
    for _ in 0..3 { expect enter(team.ann, :small) == "nobody" }
    resume(team.bo)
    expect ask_again(team.lead, 1, team.bo_id) == "nobody"
    team.bo.send(Server.reviews.finish(2))
    expect reviewing(team.bo) == [1, 3, 4]
  })
}

test "when two people are asked at the same moment, just one is, and gets the change" {
  play(() => {
    team = team_that_handed_back()
    racing = [team.bo_id, team.cy_id].map(id => Server.reviews.ask_again(1, id))
    replies = simulate(only: [], () => tasks.map_index(2, i => team.lead.post_call(racing[i])))
    expect replies.map(it => it.status()).sorted() == [200, 403]
    asked = if replies[0].status() == 200 { team.bo } else { team.cy }
    expect hand_back(asked, 1, reason: "Still no") == "nobody"
  })
}
