// What happens to the books when a review moves on because its reviewer is away.
import server/scenarios { wait }
import ./main { play }
import ./team { away, enter, figures, new_team, reviewing }

with scenarios

test "someone who was even when their leave began has nothing to make up" {
  play(() => {
    team = new_team()
    expect List.filled_by(4, _ => enter(team.ann, :large)) == ["bo", "cy", "bo", "cy"]
    _ = away(team, team.bo_id, 2, 5)
    wait(24h)
    expect reviewing(team.cy) == [1, 2, 3, 4]
    wait(96h)
    expect List.filled_by(4, _ => enter(team.ann, :small)) == ["bo", "cy", "bo", "cy"]
  })
}
