// Changes that have had to wait, and how many of them one person is dealt.
import server/scenarios { wait }
import ./main { play }
import ./reviews
import ./team { Team, away, books, enter, new_team, reviewing }

with scenarios

// Ten large changes have waited. It's March 5, Bo is back, and Cy is back tomorrow.
fn team_with_backlog() -> Team {
  team = new_team()
  _ = away(team, team.bo_id, 1, 4)
  _ = away(team, team.cy_id, 1, 5)
  for _ in 0..10 { expect enter(team.ann, :large) == "nobody" }
  wait(96h)
  team
}

test "the first person back gets three of the changes that waited, and more as they finish" {
  play(() => {
    team = team_with_backlog()
    expect reviewing(team.bo) == [1, 2, 3] and books(team.bo) == "24 / 24 / 0"
    expect enter(team.ann, :small) == "bo"
    wait(24h)
    expect reviewing(team.cy) == [4, 5, 6]
    team.bo.send(Server.reviews.finish(1))
    expect reviewing(team.bo) == [2, 3, 7, 11] and books(team.bo) == "33 / 33 / 0"
    team.ann.send(Server.reviews.withdraw(10))
  })
}
