import server/scenarios { wait }
import ./desk
import ./main { play }
import ./story
import ./team { away, enter, new_team, works }

test "each card on a desk is the one on that change's screen, whoever its reviewer is"
    with scenarios {
  play(() => {
    team = new_team()
    expect List.filled_by(4, _ => enter(team.ann, :small)) == ["bo", "cy", "bo", "cy"]
    works(team, team.bo_id, :monday, :monday)
    _ = away(team, team.cy_id, 3, 3)
    wait(24h)
    authored = team.ann.send(Server.desk.mine()).authored
    expect authored.map(it => it.day_off is not none) == [true, false, true, false]
    expect authored.map(it => it.excuses_hand_back) == [false, true, false, true]
    for person in team.members() {
      own = person.send(Server.desk.mine())
      for card in own.to_review + own.authored {
        expect card == person.send(Server.story.of_change(card.summary.id)).card
      }
    }
  })
}
