// Who may withdraw a change.
import server/scenarios
import ./main { play }
import ./reviews
import ./team { enter, figures, new_team, reviewing }

with scenarios

test "an author can't choose their reviewer by entering a change twice and withdrawing one" {
  play(() => {
    team = new_team()
    expect List.filled_by(2, _ => enter(team.ann, :large)) == ["bo", "cy"]
    for other in [team.ann, team.cy] {
      expect other.send(Server.reviews.withdraw(1)) fails e and e.kind is :forbidden
    }

    team.bo.send(Server.reviews.withdraw(1))
    expect figures(team) == [(0.0, 0.0), (4.0, 0.0), (4.0, 8.0)]
  })
}

test "a lead can withdraw a change that has a reviewer, unless they wrote it" {
  play(() => {
    team = new_team()
    expect enter(team.lead, :large) == "ann"
    expect team.lead.send(Server.reviews.withdraw(1)) fails e and e.kind is :forbidden
    team.ann.send(Server.reviews.withdraw(1))
    expect enter(team.ann, :large) == "bo"
    team.lead.send(Server.reviews.withdraw(2))
    expect reviewing(team.ann) == [] and reviewing(team.bo) == []
  })
}
