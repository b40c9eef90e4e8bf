import test_tabs { BrowserTab, css }
import server/scenarios { TestClient, wait }
import ./main { play }
import ./people
import ./reviews
import ./team { ask_again, away, enter, hand_back, new_team, pause, team_that_handed_back }
import ./users { invited, signed_in }

with scenarios, test_tabs

test "a change's screen says what happened to it, why, and who shares it" {
  play(() => {
    team = new_team()
    _ = enter(team.ann, :medium, title: "Cache")
    _ = hand_back(team.lead, 1)
    tab = team.cy.open_tab("/")
    tab.click("Cache")
    tab.click("Finish Cache")
    expect tab.texts(css(".step strong, .step p")) == [
      "ann asked for a review",
      "Dealt to bo",
      "Tied with others who had no open or finished review, and was invited first.",
      "Admin handed it back for bo",
      "“I don't know this code”",
      "Dealt to cy",
      "Nobody else was present and eligible.",
      "The review was finished",
    ]
    expect tab.texts(css(".shares div, .shares b")) == ["bo", "1.50", "cy", "1.50"]

    _ = away(team, team.bo_id, 1, 1)
    tab.reload()
    expect tab.texts(css(".shares div, .shares b")) == ["cy", "3.00"]
    expect tab.is_visible("Later recorded as away that day: bo.")
    tab.visit("/changes/2")
    expect tab.is_visible("There's no such change.")
  })
}

test "a change's screen shows each of its divisions, and who was excused" {
  play(() => {
    team = new_team()
    (_, di_id) = invited("di")
    _ = enter(team.ann, :medium)
    _ = away(team, team.bo_id, 2, 5)
    wait(24h)
    _ = away(team, di_id, 2, 2)
    expect team.ann.open_tab("/changes/1")
        .texts(css(".shares div, .shares b, .card :is(h3, small)"))
      == [
        "bo",
        "1.00",
        "cy",
        "1.00",
        "di",
        "1.00",
        "Once more, since bo was excused",
        "cy",
        "3.00",
        "Later recorded as away that day: di.",
      ]
  })
}

fn ruled_out_on(tab: BrowserTab) -> List<Text> {
  tab.texts(css(".ruled-out :is(li > div, button, p)"))
}

test "a lead is offered each person who handed a waiting change back, and asks one again" {
  play(() => {
    team = team_that_handed_back()
    tab = team.lead.open_tab("/changes/1")
    expect ruled_out_on(tab) == ["bo", "Ask again", "cy", "Ask again"]
    tab.click("Ask again: cy")
    expect tab.is_visible("#1 goes to cy.") and tab.is_visible("Reviewer: cy")
    expect ruled_out_on(tab) == []
    expect tab.texts(css(".step strong")) == [
      "ann asked for a review",
      "Dealt to bo",
      "bo handed it back",
      "Dealt to cy",
      "cy handed it back",
      "Admin asked cy again",
      "Dealt to cy",
    ]
  })
}

test "a teammate is told that a lead can ask again, and an author who is a lead that another can" {
  play(() => {
    team = team_that_handed_back()
    for reader in [team.ann, team.bo] {
      expect ruled_out_on(reader.open_tab("/changes/1"))
        == ["bo", "cy", "A lead can ask them again."]
    }

    expect enter(team.lead, :small) == "bo"
    for person in [team.bo, team.cy, team.ann] { _ = hand_back(person, 2) }
    expect ruled_out_on(team.lead.open_tab("/changes/2"))
      == ["bo", "cy", "ann", "Another lead can ask them again."]
  })
}

test "a lead is told when the change is still waiting, and is then only offered the others" {
  play(() => {
    team = team_that_handed_back()
    for person in [team.bo, team.cy] { pause(person) }
    tab = team.lead.open_tab("/changes/1")
    tab.click("Ask again: bo")
    expect tab.is_visible(
      "#1 is still waiting, since bo can't take it just now. It will be dealt as soon as anyone can."
    )
    expect ruled_out_on(tab) == ["cy", "Ask again"]
    tab.click("Ask again: cy")
    expect tab.is_visible("Waiting") and not tab.is_visible("Ruled out for handing it back")
  })
}

test "someone who was asked again isn't offered when their leave makes the change wait" {
  play(() => {
    team = team_that_handed_back()
    expect ask_again(team.lead, 1, team.bo_id) == "bo"
    _ = away(team, team.bo_id, 2, 5)
    wait(24h)
    expect ruled_out_on(team.lead.open_tab("/changes/1")) == ["cy", "Ask again"]
  })
}

fn first_deal(reader: TestClient, id: Int) -> Step {
  reader.send(Server.story.of_change(id)).steps[1]
}

test "everyone is told why a reviewer was chosen, but only a lead is sent the standings" {
  play(() => {
    team = new_team()
    for _ in 0..3 { _ = enter(team.ann, :large) }
    expect first_deal(team.ann, 2).detail
      == "Furthest below their share, of the 2 who could take it."
    expect first_deal(team.ann, 3).detail.contains("had waited longest")
    expect first_deal(team.ann, 2).line.is_empty()
    expect team.lead.open_tab("/changes/2").texts(css(".line li")) == ["cy: 8 below", "bo: Even"]
  })
}

test "nobody is said to be below their share when they're above it" {
  play(() => {
    team = new_team()
    for _ in 0..2 { _ = enter(team.lead, :large) }
    team.lead.send(Server.people.set_on_rota(team.cy_id, false))
    for _ in 0..2 { _ = enter(team.lead, :small) }
    expect first_deal(team.ann, 4).detail == "Least above their share, of the 2 who could take it."
  })
}

test "the winner of a tie isn't said to be below their share when they're above it" {
  play(() => {
    team = new_team()
    for _ in 0..2 { _ = enter(team.lead, :large) }
    _ = enter(team.cy, :small)
    expect first_deal(team.lead, 3).line.all(it => it.points < 0.0)
    expect first_deal(team.ann, 3).detail
      == "Tied for first in line, and had waited longest for a review."
  })
}

test "the reason for a deal says no more than the line shows" {
  line = fair.line_up(List.filled_by(each(1..=3), i => {
    Candidate { id: "{i}", standing: each(-1, 0, 1), last_turn: each(0, i + 1) }
  }))

  reason = why_first(line)
  if reason.contains("below") { expect line[0].standing > 0 }
  if reason.contains("above") { expect line[0].standing <= 0 }
  expect reason.contains("Tied") == (line.get(1)?.standing == line[0].standing)

  // Someone with no last turn may have had reviews that were handed back or withdrawn.
  expect not reason.contains("never")
}

test "a link that isn't safe to open can still be read" {
  play(() => {
    team = new_team()
    link = "https://acme@git.example/pull/7"
    _ = team.ann.send(Server.reviews.enter("Fix", link, :small))
    expect team.bo.open_tab("/").is_visible(link)
  })
}

test "each link that's accepted is shown, either to open or else to read" {
  play(() => {
    admin = signed_in("admin")
    host = each("git.example", "", " git.example", "a:b@git.example", "git.example:99999", "[::1")
    link = "https://{host}{each("", "/a b", `/a\b`)}"
    _ = admin.send(Server.reviews.enter("Fix", link, :small))
    tab = admin.open_tab("/changes/1")
    expect tab.is_visible("Open the code of Fix") != tab.is_visible(link)
  })
}
