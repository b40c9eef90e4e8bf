import test_tabs { BrowserTab, css, role }
import server/scenarios { wait }
import ./absences { Details }
import ./main { play }
import ./team { away, enter, in_march, new_team, pause, resume, reviewing, works }

with scenarios, test_tabs

fn cells(tab: BrowserTab) -> Text { tab.texts(css("tbody :is(th, td)")).join("|") }

test "the lead records an absence, ends it early, and removes it" {
  set_time_limit(2m)
  play(() => {
    team = new_team()
    _ = enter(team.ann, :small)
    tab = team.lead.open_tab("/absences")
    tab.click("Record an absence")
    tab.type("Who is away?", "bo")
    tab.type("First day away", "2027-03-01")
    tab.type("Last day away", "2027-02-05")
    tab.click("Save")
    expect tab.has_text(css("dialog form"), "The last day can't be before the first.")
    tab.type("Last day away", "2027-03-05")
    tab.click("Save")
    expect cells(tab) == "bo|Mar 1, 2027|Mar 5, 2027|Away now||" and reviewing(team.cy) == [1]

    tab.click("Edit bo's absence")
    tab.type("Last day away", "2027-03-01")
    tab.click("Save")
    expect cells(tab) == "bo|Mar 1, 2027|Mar 1, 2027|Away now||"
    tab.click("Remove bo's absence")
    tab.click("Remove")
    expect tab.is_visible("No absences have been recorded.")
  })
}

test "a teammate sees everyone's dates, only their own note, and none of the lead's buttons" {
  set_time_limit(2m)
  play(() => {
    team = new_team()
    _ = team.lead.send(Server.absences.record(team.bo_id, Details {
      ..in_march(1, 1),
      note: "Dentist",
    }))

    _ = team.lead.send(Server.absences.record(team.ann_id, Details {
      ..in_march(3, 9),
      note: "Skiing",
    }))

    wait(24h)
    tab = team.ann.open_tab("/absences")
    expect cells(tab)
      == "ann|Mar 3, 2027|Mar 9, 2027|Planned|Skiing||bo|Mar 1, 2027|Mar 1, 2027|Over||"
    expect tab.count(css("tbody button")) == 0 and not tab.is_visible("Record an absence")
    expect team.lead.open_tab("/absences").is_visible("Dentist")
  })
}

test "a bar covers just the days of its absence that are in view" {
  set_time_limit(2m)
  play(() => {
    team = new_team()
    _ = away(team, team.bo_id, 3, 30)
    tab = team.ann.open_tab("/absences")
    expect days_under_bar(tab) == (2, 26)
    tab.click("Later")
    expect tab.is_visible("Mar 15 – Apr 11") and days_under_bar(tab) == (0, 16)
  })
}

// The position of the first day that the bar is under, and the number of such days.
fn days_under_bar(tab: BrowserTab) -> (Int, Int) {
  bar = tab.bounding_box(css(".absence-bar"))
  middles = tab.bounding_boxes(css(".date")).map(day => day.x + day.width / 2.0)
  (middles.count(x => x < bar.x), middles.count(x => bar.x < x < bar.x + bar.width))
}

test "the timeline marks each person's days off, apart from their leave" {
  set_time_limit(2m)
  play(() => {
    team = new_team()
    works(team, team.bo_id, :tuesday, :saturday)
    _ = away(team, team.cy_id, 3, 4)
    tab = team.ann.open_tab("/absences")
    expect days_marked(tab, css(".day-mark")) == [1, 7, 8, 14, 15, 21, 22, 28]
    expect tab.is_visible(role(:img, "bo: day off on Mar 7")) and days_under_bar(tab) == (2, 2)
  })
}

test "the timeline marks who is paused today, and no earlier pause" {
  set_time_limit(2m)
  play(() => {
    team = new_team()
    pause(team.ann)
    wait(24h)
    for person in [team.bo, team.cy] { pause(person) }
    resume(team.cy)
    tab = team.ann.open_tab("/absences")
    expect days_marked(tab, css(".day-mark")) == [2]
    expect tab.is_visible(role(:img, "bo: paused today"))
    works(team, team.bo_id, :wednesday, :friday)
    tab.reload()
    expect tab.is_visible(role(:img, "bo: paused today"))
  })
}

// The days of March that these marks are under.
fn days_marked(tab: BrowserTab, marks: Str) -> List<Int> {
  edges = tab.bounding_boxes(css(".date")).map(day => day.x)
  tab.bounding_boxes(marks).map(mark => edges.count(x => x < mark.x + mark.width / 2.0))
}

test "the lead finds the team's time zone by its city" {
  set_time_limit(2m)
  play(() => {
    tab = new_team().lead.open_tab("/absences")
    tab.click("Change time zone")
    tab.type("Time zone", "new york")
    tab.click("America/New York")
    tab.click("Save")
    expect tab.is_visible("Days begin at midnight in America/New York.")
  })
}
