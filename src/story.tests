import test_tabs { css }
import server/scenarios { TestClient, wait }
import ./account { signed_in }
import ./main { play }
import ./team { away, enter, hand_back_turn, new_team }
import ./people
import ./reviews

with scenarios, test_tabs

test "a change's screen says what happened to it, why, and who shares it" {
  play(() => {
    team = new_team()
    _ = enter(team.ann, :medium, title: "Cache")
    _ = team.lead.send(hand_back_turn(1, 1))
    tab = team.cy.open_tab("/")
    tab.click("Cache")
    tab.click("Finish Cache")
    expect tab.texts(css(".step strong, .step p")) == [
      "ann asked for a review",
      "Dealt to bo",
      "Tied with others who had no open or finished review, and was invited first.",
      "Admin handed it back for bo",
      "“I don't know this code”",
      "Dealt to cy",
      "Nobody else was present and eligible.",
      "The review was finished",
    ]
    expect tab.texts(css(".shares div, .shares b")) == ["bo", "1.50", "cy", "1.50"]

    _ = away(team, team.bo_id, 1, 1)
    tab.reload()
    expect tab.texts(css(".shares div, .shares b")) == ["cy", "3.00"]
    expect tab.is_visible("Later recorded as away that day: bo.")
    tab.visit("/changes/2")
    expect tab.is_visible("There's no such change.")
  })
}

test "a change's screen shows each of its divisions, and who was excused" {
  play(() => {
    team = new_team()
    (_, di_id) = people.invited("di")
    _ = enter(team.ann, :medium)
    _ = away(team, team.bo_id, 2, 5)
    wait(24h)
    _ = away(team, di_id, 2, 2)
    expect team.ann.open_tab("/changes/1")
        .texts(css(".shares div, .shares b, .card :is(h3, small)"))
      == [
        "bo",
        "1.00",
        "cy",
        "1.00",
        "di",
        "1.00",
        "Once more, since bo was excused",
        "cy",
        "3.00",
        "Later recorded as away that day: di.",
      ]
  })
}

fn first_deal(reader: TestClient, id: Int) -> Step {
  reader.send(Server.story.of_change(id)).steps[1]
}

test "everyone is told why a reviewer was chosen, but only a lead is sent the standings" {
  play(() => {
    team = new_team()
    for _ in 0..3 { _ = enter(team.ann, :large) }
    expect first_deal(team.ann, 2).detail
      == "Furthest below their share, of the 2 who could take it."
    expect first_deal(team.ann, 3).detail.contains("had waited longest")
    expect first_deal(team.ann, 2).line.is_empty()
    expect team.lead.open_tab("/changes/2").texts(css(".line li")) == ["cy: 8 below", "bo: Even"]
  })
}

test "nobody is said to be below their share when they're above it" {
  play(() => {
    team = new_team()
    for _ in 0..2 { _ = enter(team.lead, :large) }
    team.lead.send(Server.people.set_on_rota(team.cy_id, false))
    for _ in 0..2 { _ = enter(team.lead, :small) }
    expect first_deal(team.ann, 4).detail == "Least above their share, of the 2 who could take it."
  })
}

test "the winner of a tie isn't said to be below their share when they're above it" {
  play(() => {
    team = new_team()
    for _ in 0..2 { _ = enter(team.lead, :large) }
    _ = enter(team.cy, :small)
    expect first_deal(team.lead, 3).line.all(it => it.points < 0.0)
    expect first_deal(team.ann, 3).detail
      == "Tied for first in line, and had waited longest for a review."
  })
}

test "the reason for a deal says no more than the line shows" {
  line = fair.line_up(List.filled_by(each(1..=3), i => {
    Candidate { id: "{i}", shortfall: each(-1, 0, 1), last_turn: each(0, i + 1) }
  }))

  reason = why_first(line)
  if reason.contains("below") { expect line[0].shortfall > 0 }
  if reason.contains("above") { expect line[0].shortfall <= 0 }
  expect reason.contains("Tied") == (line.get(1)?.shortfall == line[0].shortfall)

  // Someone with no last turn may have had reviews that were handed back or withdrawn.
  expect not reason.contains("never")
}

test "a link that isn't safe to open can still be read" {
  play(() => {
    team = new_team()
    link = "https://acme@git.example/pull/7"
    _ = team.ann.send(Server.reviews.enter("Fix", link, :small))
    expect team.bo.open_tab("/").is_visible(link)
  })
}

test "each link that's accepted is shown, either to open or else to read" {
  play(() => {
    admin = signed_in("admin")
    host = each("git.example", "", " git.example", "a:b@git.example", "git.example:99999", "[::1")
    link = "https://{host}{each("", "/a b", `/a\b`)}"
    _ = admin.send(Server.reviews.enter("Fix", link, :small))
    tab = admin.open_tab("/changes/1")
    expect tab.is_visible("Open the code of Fix") != tab.is_visible(link)
  })
}
