// Changes that have had to wait or to move on, and how many of them one person is dealt.
import tasks
import test_tabs { css }
import server/scenarios { TestClient, wait }
import ./desk
import ./fairness
import ./main { play }
import ./people
import ./reviews
import ./team { Team, away, enter, figures, hand_back, new_team, reviewing, team_after_cy_went }

with scenarios, test_tabs

// Ten large changes have waited. It's March 5, Bo is back, and Cy is back tomorrow.
fn team_with_backlog() -> Team {
  team = new_team()
  _ = away(team, team.bo_id, 1, 4)
  _ = away(team, team.cy_id, 1, 5)
  for _ in 0..10 { expect enter(team.ann, :large) == "nobody" }
  wait(96h)
  team
}

// The numbers of this author's changes that the limit on delayed changes holds back.
fn waiting_for_room(author: TestClient) -> List<Int> {
  author.send(Server.desk.mine()).authored.filter(it => it.waits_for_room).map(it => it.summary.id)
}

test "the first person back gets three of the changes that waited, and more as they finish" {
  play(() => {
    team = team_with_backlog()
    expect reviewing(team.bo) == [1, 2, 3] and figures(team.bo) == "24 / 24 / 0"
    expect enter(team.ann, :small) == "bo"
    wait(24h)
    expect reviewing(team.cy) == [4, 5, 6]
    team.bo.send(Server.reviews.finish(1))
    expect reviewing(team.bo) == [2, 3, 7, 11] and figures(team.bo) == "33 / 33 / 0"
    team.ann.send(Server.reviews.withdraw(10))
  })
}

test "a withdrawal or a hand-back makes room too" {
  play(() => {
    team = team_with_backlog()
    team.lead.send(Server.reviews.withdraw(1))
    expect reviewing(team.bo) == [2, 3, 4]
    _ = hand_back(team.bo, 2)
    expect reviewing(team.bo) == [3, 4, 5]
    wait(24h)
    expect reviewing(team.cy) == [2, 6, 7]
  })
}

test "a change stays delayed when it moves on, and one that isn't delayed isn't limited" {
  play(() => {
    team = team_with_backlog()
    expect enter(team.ann, :small) == "bo"
    wait(24h)
    expect hand_back(team.bo, 11) == "cy"
    team.lead.send(Server.people.set_disabled(team.bo_id, true))
    expect reviewing(team.cy) == [4, 5, 6, 11]
    team.cy.send(Server.reviews.finish(11))
    expect reviewing(team.cy) == [4, 5, 6]
    team.cy.send(Server.reviews.finish(5))
    expect reviewing(team.cy) == [1, 4, 6]
  })
}

test "someone who returns as a colleague's leave begins gets three of their reviews" {
  play(() => {
    team = team_after_cy_went()
    expect reviewing(team.bo) == [1, 2, 3]
    expect waiting_for_room(team.ann) == [4, 5, 6, 7, 8, 9, 10]
    expect figures(team.bo) == "24 / 24 / 0" and figures(team.cy) == "80 / 0 / 80"
    team.bo.send(Server.reviews.finish(1))
    expect reviewing(team.bo) == [2, 3, 4]
    expect enter(team.ann, :small) == "bo" and figures(team.bo) == "33 / 33 / 0"
    wait(120h)
    expect reviewing(team.cy) == [5, 6, 7] and figures(team.cy) == "104 / 24 / 80"
  })
}

test "so does someone whose colleague's account is disabled, and nothing is excused" {
  play(() => {
    team = new_team()
    _ = away(team, team.bo_id, 1, 1)
    for _ in 0..5 { expect enter(team.ann, :medium) == "cy" }
    wait(24h)
    team.lead.send(Server.people.set_disabled(team.cy_id, true))
    expect reviewing(team.bo) == [1, 2, 3] and figures(team.bo) == "0 / 9 / 0"
    expect waiting_for_room(team.ann) == [4, 5]
    expect team.lead.send(Server.fairness.report(:all_time)).reviewers.all(it => it.excused == 0.0)
  })
}

test "a colleague's hand-backs are limited to three just if they're excused" {
  play(() => {
    team = new_team()
    _ = away(team, team.bo_id, 1, 1)
    for _ in 0..5 { expect enter(team.ann, :medium) == "cy" }
    wait(24h)
    is_winding_down = each(true, false)
    _ = away(team, team.cy_id, if is_winding_down { 3 } else { 4 }, 5)
    for id in 1..=5 { _ = hand_back(team.cy, id) }
    expect reviewing(team.bo).size == if is_winding_down { 3 } else { 5 }
  })
}

test "reviews that are finished at the same moment are each replaced by one, oldest first" {
  play(() => {
    team = team_with_backlog()
    wait(24h)
    racing = [(copy team.bo, 1), (copy team.bo, 2), (copy team.cy, 4)]
    _ = simulate(
      only: [],
      () => tasks.map_index(3, i => racing[i].0.send(Server.reviews.finish(racing[i].1))),
    )
    expect reviewing(team.bo).size == 3
    expect (reviewing(team.bo) + reviewing(team.cy)).sorted() == [3, 5, 6, 7, 8, 9]
  })
}

// What Ann is told about change 10, on her desk and on its own screen.
fn reasons_given(team: Team) -> List<Text> {
  on_desk = team.ann.open_tab("/").texts(css("#authored li:last-child .warning"))
  on_desk + team.ann.open_tab("/changes/10").texts(css(".alert"))
}

test "a change says that it waits for the limit just when it does" {
  play(() => {
    team = team_with_backlog()
    expect reasons_given(team) == [
      "waiting, since everyone who could take it holds 3 delayed changes",
      "Everyone who could take this already holds 3 delayed changes, which is the limit. Those that are waiting are dealt oldest first, as soon as someone has room.",
    ]
    expect team.ann.open_tab("/changes/1").count(css(".alert")) == 0

    team.lead.send(Server.people.set_on_rota(team.bo_id, false))
    expect reasons_given(team) == [
      "waiting until someone can take it",
      "Everyone else is away, on a day off, paused or off the rota, or has handed this back. It will be dealt as soon as someone can take it.",
    ]
  })
}
