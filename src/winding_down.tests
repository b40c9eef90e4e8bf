// Who is dealt what on the eve of someone's leave.
import test_tabs { css }
import server/scenarios { wait }
import ./main { play }
import ./reviews
import ./team { Team, away, enter, figures, hand_back, new_team, reviewing, works }

with scenarios, test_tabs

test "on their last working day before leave, someone is only dealt small changes" {
  play(() => {
    team = new_team()
    works(team, team.bo_id, :monday, :friday)
    _ = away(team, team.bo_id, 8, 12)
    wait(72h)
    expect List.filled_by(2, _ => enter(team.ann, :medium)) == ["bo", "cy"]
    team.bo.send(Server.reviews.finish(1))
    wait(24h)
    expect enter(team.ann, :large) == "cy" and enter(team.ann, :small) == "bo"
    expect figures(team.bo) == "3.5 / 4 / 0" and figures(team.cy) == "11.5 / 11 / 0"
    wait(62h)
    expect reviewing(team.bo) == [4]
    wait(1h)
    expect reviewing(team.cy) == [2, 3, 4]
    expect figures(team.bo) == "3.5 / 3 / 1" and figures(team.cy) == "12.5 / 12 / 0"
  })
}

// The reason that's given for each of a change's deals.
fn reasons(team: Team, id: Int) -> List<Text> {
  team.ann.open_tab("/changes/{id}").texts(css(".step p")).filter(it => not it.starts_with("“"))
}

const last_resort = "They were winding down before leave, but nobody who wasn't could take it."

test "a large change goes to someone who is winding down if nobody else can take it, and says so" {
  play(() => {
    team = new_team()
    _ = away(team, team.bo_id, 2, 2)
    expect enter(team.ann, :large) == "cy" and figures(team.cy) == "8 / 8 / 0"
    expect hand_back(team.cy, 1) == "bo"
    expect figures(team.bo) == "0 / 8 / 0" and figures(team.cy) == "8 / 0 / 0"
    expect reasons(team, 1) == ["Nobody else was present and eligible.", last_resort]
  })
}

test "if everyone is winding down, a change is dealt and divided as usual" {
  play(() => {
    team = new_team()
    for id in [team.bo_id, team.cy_id] { _ = away(team, id, 2, 2) }
    expect enter(team.ann, :large) == "bo"
    expect figures(team.bo) == "4 / 8 / 0" and figures(team.cy) == "4 / 0 / 0"
    expect reasons(team, 1) == [
      "{last_resort} Tied with others who had no open or finished review, and was invited first.",
    ]
    expect enter(team.ann, :small) == "cy"
    expect reasons(team, 2) == ["Furthest below their share, of the 2 who could take it."]
  })
}

test "winding down needs an absence that begins by the next day of the working week" {
  play(() => {
    team = new_team()
    works(team, team.bo_id, :monday, :monday)
    first = each(2, 7, 8, 9)
    _ = away(team, team.bo_id, first, first)
    expect enter(team.ann, :medium) == if first <= 8 { "cy" } else { "bo" }
  })
}

test "a backlog goes to those who aren't winding down until they're full, and then to those who are" {
  play(() => {
    team = new_team()
    for id in [team.bo_id, team.cy_id] { _ = away(team, id, 1, 1) }
    _ = away(team, team.bo_id, 3, 3)
    for _ in 0..7 { _ = enter(team.ann, :medium) }
    wait(24h)
    expect reviewing(team.cy) == [1, 2, 3] and reviewing(team.bo) == [4, 5, 6]
    expect figures(team.bo) == "9 / 9 / 0" and figures(team.cy) == "9 / 9 / 0"
  })
}
