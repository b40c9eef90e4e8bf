// What happens to the books when a review moves on at its reviewer's leave, or just before it.
import calls { Edit, Seen }
import server/scenarios { wait }
import ./absences
import ./desk
import ./fairness
import ./main { play }
import ./people
import ./reviews
import ./team {
  Team, ask_again, away, enter, figures, hand_back, in_march, new_team, pause, reviewing, works,
}
import ./users { invited }

with scenarios

test "someone who was even when their leave began has nothing to make up" {
  play(() => {
    team = new_team()
    expect List.filled_by(4, _ => enter(team.ann, :large)) == ["bo", "cy", "bo", "cy"]
    _ = away(team, team.bo_id, 2, 5)
    wait(24h)
    expect reviewing(team.cy) == [1, 2, 3, 4]
    expect figures(team.bo) == "16 / 0 / 16" and figures(team.cy) == "32 / 32 / 0"
    wait(96h)
    expect List.filled_by(4, _ => enter(team.ann, :small)) == ["bo", "cy", "bo", "cy"]
  })
}

test "nor has someone whose reviews were handed back while they were winding down" {
  play(() => {
    team = new_team()
    expect List.filled_by(4, _ => enter(team.ann, :large)) == ["bo", "cy", "bo", "cy"]
    _ = away(team, team.bo_id, 2, 5)
    expect hand_back(team.bo, 1) == "cy" and figures(team.bo) == "16 / 8 / 8"
    _ = hand_back(team.lead, 3)
    expect figures(team.bo) == "16 / 0 / 16" and figures(team.cy) == "32 / 32 / 0"
    report = team.lead.send(Server.fairness.report(:all_time))
    expect report.reviewers.map(it => it.handed_back) == [0, 2, 0]
    wait(120h)
    expect List.filled_by(4, _ => enter(team.ann, :small)) == ["bo", "cy", "bo", "cy"]
  })
}

test "whether a hand-back is excused is judged as it's made" {
  play(() => {
    team = new_team()
    expect List.filled_by(2, _ => enter(team.ann, :large)) == ["bo", "cy"]
    _ = away(team, team.bo_id, 3, 5)
    _ = hand_back(team.bo, 1)
    expect figures(team.bo) == "8 / 0 / 0" and figures(team.cy) == "8 / 16 / 0"
    wait(24h)
    leave = away(team, team.cy_id, 3, 5)
    expect hand_back(team.cy, 2) == "bo"
    expect figures(team.bo) == "16 / 8 / 0" and figures(team.cy) == "8 / 8 / 8"
    team.lead.send(Server.absences.remove(Seen.of(leave)))
    expect figures(team.bo) == "16 / 8 / 0" and figures(team.cy) == "8 / 8 / 8"
    team.lead.send(Server.reviews.withdraw(2))
    expect figures(team.bo) == "4 / 0 / 0" and figures(team.cy) == "4 / 8 / 0"
  })
}

test "a hand-back is excused on the days off before leave too, and with a pause" {
  play(() => {
    team = new_team()
    works(team, team.bo_id, :monday, :friday)
    expect enter(team.ann, :large) == "bo"
    _ = away(team, team.bo_id, 8, 12)
    (day, should_pause) = each((4, false), (5, true), (7, false))
    wait(24h * (day - 1))
    _ = hand_back(team.bo, 1, should_pause: should_pause)
    expect figures(team.bo) == if day == 4 { "4 / 0 / 0" } else { "4 / 0 / 8" }
  })
}

test "an excused hand-back rules its reviewer out, and is divided when they're asked again" {
  play(() => {
    team = new_team()
    expect enter(team.ann, :large) == "bo"
    team.lead.send(Server.people.set_on_rota(team.cy_id, false))
    _ = away(team, team.bo_id, 2, 5)
    expect hand_back(team.bo, 1) == "nobody" and figures(team.bo) == "4 / 0 / 8"
    expect ask_again(team.lead, 1, team.bo_id) == "bo" and figures(team.bo) == "12 / 8 / 8"
  })
}

test "the room that an excused hand-back makes is still filled, as a deal of its own" {
  play(() => {
    team = new_team()
    _ = away(team, team.bo_id, 1, 1)
    expect enter(team.ann, :small) == "cy"
    pause(team.cy)
    for _ in 0..3 { expect enter(team.ann, :small) == "nobody" }
    team.lead.send(Server.people.set_on_rota(team.cy_id, false))
    wait(24h)
    expect reviewing(team.bo) == [2, 3, 4] and figures(team.bo) == "3 / 3 / 0"
    team.lead.send(Server.people.set_on_rota(team.bo_id, false))
    _ = hand_back(team.cy, 1)
    team.lead.send(Server.people.set_on_rota(team.bo_id, true))
    _ = away(team, team.bo_id, 3, 5)
    _ = hand_back(team.bo, 2)
    expect reviewing(team.bo) == [1, 3, 4] and figures(team.bo) == "3 / 3 / 1"
  })
}

test "withdrawing a change takes back all its shares, and all that was excused for it" {
  play(() => {
    team = new_team()
    for _ in 0..4 { _ = enter(team.ann, :large) }
    _ = away(team, team.bo_id, 2, 5)
    wait(24h)
    team.cy.send(Server.reviews.withdraw(1))
    expect figures(team.bo) == "12 / 0 / 8" and figures(team.cy) == "20 / 24 / 0"
  })
}

test "nothing is excused for a review that was dealt during an absence, even if that's removed" {
  play(() => {
    team = new_team()
    _ = enter(team.ann, :large)
    illness = away(team, team.bo_id, 1, 3)
    expect figures(team.bo) == "0 / 0 / 0" and figures(team.cy) == "8 / 8 / 0"
    team.lead.send(Server.absences.remove(Seen.of(illness)))
    expect figures(team.bo) == "4 / 0 / 0" and figures(team.cy) == "4 / 8 / 0"
  })
}

test "nothing is excused for a hand-back before winding down, or for a disabled account" {
  play(() => {
    team = new_team()
    _ = enter(team.ann, :large)
    if each(true, false) {
      _ = away(team, team.bo_id, 3, 5)
      _ = hand_back(team.bo, 1)
    } else {
      _ = away(team, team.bo_id, 2, 5)
      team.lead.send(Server.people.set_disabled(team.bo_id, true))
    }

    wait(48h)
    report = team.lead.send(Server.fairness.report(:all_time))
    expect report.reviewers.map(it => it.standing) == [0.0, 4.0, -4.0]
  })
}

test "a review stays excused, whatever then becomes of the absence" {
  play(() => {
    team = new_team()
    _ = enter(team.ann, :large)
    var leave = away(team, team.bo_id, 2, 5)
    wait(24h)
    earlier = Edit.of(leave.details, in_march(1, 5))
    leave.details = team.lead.send(Server.absences.update(team.bo_id, leave.id, earlier))
    expect figures(team.bo) == "0 / 0 / 8" and figures(team.cy) == "16 / 8 / 0"
    team.lead.send(Server.absences.remove(Seen.of(leave)))
    expect figures(team.bo) == "4 / 0 / 8" and figures(team.cy) == "12 / 8 / 0"
  })
}

test "a second division follows absences that are recorded late or removed" {
  play(() => {
    team = new_team()
    (di, di_id) = invited("di")
    expect enter(team.ann, :medium) == "bo"
    _ = away(team, team.bo_id, 2, 5)
    wait(24h)
    as_dealt: List<Text> = ["1 / 0 / 3", "2.5 / 3 / 0", "2.5 / 0 / 0"]
    expect [team.bo, team.cy, di].map(figures) == as_dealt
    illness = away(team, di_id, 2, 2)
    expect [team.bo, team.cy, di].map(figures) == ["1 / 0 / 3", "4 / 3 / 0", "1 / 0 / 0"]
    team.lead.send(Server.absences.remove(Seen.of(illness)))
    expect [team.bo, team.cy, di].map(figures) == as_dealt
  })
}

// It's March 4, and Bo has a large review for the second time. Cy is away until March 6.
fn team_after_bos_return() -> Team {
  team = new_team()
  expect enter(team.ann, :large) == "bo"
  _ = away(team, team.bo_id, 2, 3)
  _ = away(team, team.cy_id, 2, 5)
  wait(24h)
  expect figures(team.bo) == "4 / 0 / 8" and figures(team.cy) == "4 / 0 / 0"
  wait(48h)
  team
}

test "an excused review can wait, return to the same person, and be excused again" {
  play(() => {
    team = team_after_bos_return()
    expect reviewing(team.bo) == [1] and figures(team.bo) == "12 / 8 / 8"
    _ = away(team, team.bo_id, 5, 5)
    wait(24h)
    expect figures(team.bo) == "12 / 0 / 16"
    team.ann.send(Server.reviews.withdraw(1))
    expect figures(team.bo) == "0 / 0 / 0" and figures(team.cy) == "0 / 0 / 0"
  })
}

test "only a change's latest division is made afresh" {
  play(() => {
    team = team_after_bos_return()
    illnesses = [
      away(team, team.bo_id, 1, 1),
      away(team, team.cy_id, 1, 1),
      away(team, team.bo_id, 4, 6),
    ]
    wait(48h)
    expect figures(team.bo) == "0 / 0 / 8" and figures(team.cy) == "8 / 8 / 0"
    for illness in illnesses { team.lead.send(Server.absences.remove(Seen.of(illness))) }
    expect figures(team.bo) == "4 / 0 / 8" and figures(team.cy) == "12 / 8 / 0"
  })
}

type Slip = too_early | colleague_was_ill | moved_back

// README.md gives these as a limit.
test "an absence that's corrected or recorded late can leave someone ahead or behind" {
  play(() => {
    (team, slip) = (new_team(), each(Slip.all))
    for _ in 0..4 { _ = enter(team.ann, :large) }
    leave = away(team, team.bo_id, if slip is :too_early { 1 } else { 2 }, 5)
    if slip is not :too_early { wait(24h) }
    if slip is :colleague_was_ill {
      _ = away(team, team.cy_id, 1, 1)
    } else {
      corrected = Edit.of(leave.details, in_march(if slip is :too_early { 2 } else { 1 }, 5))
      _ = team.lead.send(Server.absences.update(team.bo_id, leave.id, corrected))
    }

    wait(72h)
    expect team.bo.send(Server.desk.mine()).standing
      == if slip is :moved_back { -16.0 } else { 16.0 }
    if slip is :too_early {
      wait(48h)
      expect List.filled_by(33, _ => enter(team.ann, :small))
        == List<Text>.filled(32, "bo") + ["cy"]
    }
  })
}
