// Each of these shows a harm that every claim permits, and that NOTES.md asks the owner about. They
// record what the app does today, and not what it should do, so change them with the answer.
import calls { Seen }
import server/scenarios { wait }
import ./absences
import ./main { play }
import ./people
import ./team { away, enter, figures, new_team, reviewing }

with scenarios

test "a lead gets the reviewer they want, by a brief change to the rota or the absences" {
  play(() => {
    team = new_team()
    if each(true, false) {
      team.lead.send(Server.people.set_on_rota(team.ann_id, false))
      _ = enter(team.lead, :large)
      team.lead.send(Server.people.set_on_rota(team.ann_id, true))
    } else {
      expect enter(team.lead, :large) == "ann"
      team.lead.send(Server.absences.remove(Seen.of(away(team, team.ann_id, 1, 1))))
    }

    expect reviewing(team.bo) == [1]
  })
}
