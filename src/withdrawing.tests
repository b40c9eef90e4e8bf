// Who may withdraw a change.
import calls { Seen }
import tasks
import server/scenarios
import ./absences
import ./main { play }
import ./reviews
import ./story
import ./team { away, enter, figures, new_team, reviewing }

with scenarios

test "an author can't choose their reviewer by entering a change twice and withdrawing one" {
  play(() => {
    team = new_team()
    expect List.filled_by(2, _ => enter(team.ann, :large)) == ["bo", "cy"]
    for other in [team.ann, team.cy] {
      expect other.send(Server.reviews.withdraw(1)) fails e and e.kind is :forbidden
    }

    team.bo.send(Server.reviews.withdraw(1))
    expect team.members().map(figures) == ["0 / 0 / 0", "4 / 0 / 0", "4 / 8 / 0"]
  })
}

test "a lead can withdraw a change that has a reviewer, unless they wrote it" {
  play(() => {
    team = new_team()
    expect enter(team.lead, :large) == "ann"
    expect team.lead.send(Server.reviews.withdraw(1)) fails e and e.kind is :forbidden
    team.ann.send(Server.reviews.withdraw(1))
    expect enter(team.ann, :large) == "bo"
    team.lead.send(Server.reviews.withdraw(2))
    expect reviewing(team.ann) == [] and reviewing(team.bo) == []
  })
}

test "a waiting change can be withdrawn by its author or a lead, and nobody else" {
  play(() => {
    team = new_team()
    for id in [team.bo_id, team.cy_id] { _ = away(team, id, 1, 1) }
    for _ in 0..2 { expect enter(team.ann, :large) == "nobody" }
    expect team.bo.send(Server.reviews.withdraw(1)) fails e and e.kind is :forbidden
    team.ann.send(Server.reviews.withdraw(1))
    team.lead.send(Server.reviews.withdraw(2))
  })
}

test "an author's withdrawal that arrives with the deal only succeeds if it's first" {
  play(() => {
    team = new_team()
    leaves = [team.bo_id, team.cy_id].map(id => away(team, id, 1, 1))
    _ = enter(team.ann, :large)
    racing = [
      (copy team.ann, Server.reviews.withdraw(1)),
      (copy team.lead, Server.absences.remove(Seen.of(leaves[0]))),
    ]
    replies = simulate(only: [], () => tasks.map_index(2, i => racing[i].0.post_call(racing[i].1)))
    expect team.ann.send(Server.story.of_change(1)).steps[1..].map(it => it.headline)
      == if replies[0].status() == 200 { ["ann withdrew it"] } else { ["Dealt to bo"] }
  })
}
