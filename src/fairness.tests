import calls
import test_tabs { BrowserTab, css }
import server/scenarios { wait }
import ../share/sizes { ChangeSize }
import ./account
import ./main { play }
import ./people
import ./reviews
import ./team { Team, away, enter, hand_back, move_to, new_team, pause, resume, works }
import ./users { signed_in }

with scenarios, test_tabs

// On March 1, Bo finishes a large review. On March 2, Cy hands a medium one on to Ann. Bo is away
// from March 5, and on March 8 Cy is dealt a small one.
fn team_after_a_week() -> Team {
  team = new_team()
  _ = enter(team.ann, :large)
  team.bo.send(Server.reviews.finish(1))
  wait(24h)
  _ = enter(team.bo, :medium)
  _ = hand_back(team.cy, 2)
  _ = away(team, team.bo_id, 5, 20)
  wait(144h)
  _ = enter(team.ann, :small)
  team
}

fn chart(tab: BrowserTab) -> Text {
  tab.texts(css(".chart .name, .chart .badge, .figure")).join(" ")
}

fn table_rows(tab: BrowserTab) -> List<Text> {
  tab.texts(css("tbody :is(th, td)")).chunks(9).map(row => row.join("|"))
}

test "the chart and the table give each person's share and work, for the chosen days" {
  set_time_limit(2m)
  play(() => {
    tab = team_after_a_week().lead.open_tab("/fairness")
    expect tab.is_visible("Mar 1 – Mar 8") and chart(tab) == "ann 1.5 3 bo Away 4 8 cy 6.5 1"
    expect table_rows(tab) == [
      "cy|6.5|1|0|1|0|1|0|5.5 below",
      "ann|1.5|3|0|1|0|0|0|1.5 above",
      "bo|4.0|8|0|0|1|0|0|4 above",
    ]

    widths = tab.bounding_boxes(css(".bar")).map(it => it.width)
    expect widths.map(it => (8.0 * it / widths[3]).to_fixed(1)).join(" ")
      == "1.5 3.0 4.0 8.0 6.5 1.0"

    tab.click("Last 7 days")
    expect tab.is_visible("Mar 2 – Mar 8") and chart(tab) == "ann 1.5 3 bo Away 0 0 cy 2.5 1"
    expect table_rows(tab)[0] == "cy|2.5|1|0|1|0|1|0|5.5 below"
  })
}

test "each person's lines follow their running totals, and an absence is shaded" {
  set_time_limit(2m)
  play(() => {
    tab = team_after_a_week().lead.open_tab("/fairness")

    // Bo's 8 points of work are the top of the scale, and his share of 4 is halfway up.
    expect heights(tab, css("figure:nth-child(2) .share-line")) == "100 50 50 50 50 50 50 50 50"
    expect heights(tab, css("figure:nth-child(3) .work-line"))
      == "100 100 100 100 100 100 100 100 87.5"
    shade = css("figure:nth-child(2) rect")
    expect tab.attribute(shade, "x") == "50" and tab.attribute(shade, "width") == "50"
  })
}

fn heights(tab: BrowserTab, line: Str) -> Text {
  points = tab.attribute(line, "points") else ""
  points.split(' ').list().map(point => (point.cut(',').1 else "").replace(".0", "")).join(" ")
}

test "excused work is given apart, and counted on the day that it was dealt" {
  set_time_limit(2m)
  play(() => {
    team = new_team()
    _ = enter(team.ann, :large)
    for id in [team.bo_id, team.cy_id] { _ = away(team, id, 3, 9) }
    wait(168h)
    tab = team.lead.open_tab("/fairness")
    expect chart(tab) == "ann 0 0 bo Away 4 0 + 8 cy Away 4 0"
    expect table_rows(tab).has("bo|4.0|0|8|0|0|0|0|4 above")
    expect heights(tab, css("figure:nth-child(2) .work-line")) == "100 0 0 0 0 0 0 0 0"

    tab.click("Last 7 days")
    expect tab.is_visible("Mar 2 – Mar 8") and chart(tab) == "ann 0 0 bo Away 0 0 cy Away 0 0"
  })
}

test "the bars and the lines show the true gap, with excused work on top of work taken" {
  set_time_limit(2m)
  play(() => {
    team = new_team()
    expect [ChangeSize.large, :large, :medium].map(size => enter(team.ann, size))
      == ["bo", "cy", "bo"]
    team.bo.send(Server.reviews.finish(3))
    _ = away(team, team.bo_id, 2, 2)
    team.lead.send(Server.people.set_on_rota(team.cy_id, false))
    wait(24h)
    tab = team.lead.open_tab("/fairness")
    expect chart(tab) == "ann 0 0 bo Away 9.5 3 + 8 cy Off the rota 9.5 8"

    // Bo's 11 points of work fill the scale.
    bars = tab.bounding_boxes(css(".chart li:nth-child(2) :is(.bar, .measure:last-child)"))
    [share, scale, taken, excused] = bars else panic("he has three bars")
    expect [share, taken, excused].map(it => (11.0 * it.width / scale.width).to_fixed(1))
      == ["9.5", "3.0", "8.0"]
    expect excused.y == taken.y and (excused.x - taken.x - taken.width).abs() < 0.1

    expect heights(tab, css("figure:nth-child(2) .share-line")) == "100 13.6 13.6"
    expect heights(tab, css("figure:nth-child(2) .work-line")) == "100 0 0"
    expect heights(tab, css(".excused-band")) == "100 0 0 72.7 72.7 100"
  })
}

test "the report marks today's states, and counts the paused days in its span" {
  set_time_limit(2m)
  play(() => {
    team = new_team()
    pause(team.cy)
    resume(team.cy)
    wait(168h)
    works(team, team.ann_id, :tuesday, :friday)
    _ = away(team, team.bo_id, 9, 9)
    for person in [team.bo, team.cy] { pause(person) }
    resume(team.cy)
    tab = team.lead.open_tab("/fairness")
    expect chart(tab) == "ann Day off 0 0 bo Winding down Paused 0 0 cy 0 0"
    expect table_rows(tab).sorted()
      == ["ann|0.0|0|0|0|0|0|0|Even", "bo|0.0|0|0|0|0|0|1|Even", "cy|0.0|0|0|0|0|0|2|Even"]
    tab.click("Last 7 days")
    expect table_rows(tab).has("cy|0.0|0|0|0|0|0|1|Even")
  })
}

test "a long name doesn't stretch its chart out of step with the others" {
  set_time_limit(2m)
  play(() => {
    team = new_team()
    _ = team.bo.send(Server.account.rename(calls.Edit.of("bo", "w".repeat(each(40, 100)))))
    widths = team.lead.open_tab("/fairness").bounding_boxes(css("figure svg")).map(it => it.width)
    expect widths.size == 3 and widths.all(it => (it - widths[0]).abs() < 1.0)
  })
}

fn bos_and_cys_rows(team: Team) -> List<Reviewer> {
  report = team.lead.send(Server.fairness.report(each(Span.all)))
  report.reviewers.filter(it => it.name != "ann")
}

test "a hand-back is counted, even if the team's first changes have been withdrawn" {
  play(() => {
    team = new_team()
    _ = enter(team.ann, :large)
    _ = hand_back(team.bo, 1)
    team.lead.send(Server.reviews.withdraw(1))
    wait(24h)
    expect bos_and_cys_rows(team).map(it => it.handed_back) == [1, 0]
  })
}

test "a review is counted, even if setting the time zone has put it before the first share" {
  play(() => {
    team = new_team()
    _ = enter(team.ann, :large)
    _ = team.lead.send(move_to("Pacific/Honolulu"))  // It's still February there.
    team.lead.send(Server.people.set_disabled(team.bo_id, true))
    wait(24h)
    expect bos_and_cys_rows(team).map(it => (it.share, it.taken)) == [(4.0, 0.0), (4.0, 8.0)]
  })
}

test "an excused review is counted, even if it was dealt before every share and other review" {
  play(() => {
    team = new_team()
    _ = enter(team.ann, :large)
    _ = team.lead.send(move_to("Pacific/Honolulu"))  // It's still February there.
    team.lead.send(Server.people.set_disabled(team.bo_id, true))
    _ = away(team, team.cy_id, 1, 1)
    wait(24h)
    expect bos_and_cys_rows(team).map(it => it.excused) == [0.0, 8.0]
  })
}

test "a new lead is pointed to the invitations" {
  play(() => {
    expect signed_in("admin").open_tab("/fairness").is_visible("Invite your team")
  })
}

test "only a lead sees the chart" {
  play(() => {
    ann = new_team().ann
    expect not ann.open_tab("/").is_visible("Fairness")
    expect ann.send(Server.fairness.report(:all_time)) fails e and e.kind is :forbidden
  })
}
