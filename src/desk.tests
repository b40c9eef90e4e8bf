import test_tabs { BrowserTab, css }
import server/scenarios { becomes_true, wait }
import ./main { play }
import ./team { away, enter, figures, hand_back, new_team, pause, reviewing, works }
import ./users { invited }

with scenarios, test_tabs

fn shown_figures(tab: BrowserTab) -> List<Text> { tab.texts(css(".stats dt + dd")) }

test "an author asks for a review, and it appears on the reviewer's desk" {
  play(() => {
    team = new_team()
    (ann, bo) = (team.ann.open_tab("/"), team.bo.open_tab("/"))
    expect bo.is_visible("You have nothing to review.")
    ann.type("What's the change?", "Cache the index")
    ann.type("Link (optional)", "https://git.example/pull/7")
    ann.click(css("input[value=medium]"))
    ann.click("Find a reviewer")
    expect ann.is_visible("#1 goes to bo.") and ann.value("What's the change?") == ""
    expect ann.texts(css("#authored small"))
      == ["#1 · with bo · now", "To withdraw it, ask bo or a lead."]

    expect becomes_true(5s, () => bo.texts(css("#to-review .title")) == ["Cache the index"])
    expect bo.attribute("Open the code of Cache the index", "href") == "https://git.example/pull/7"
    expect bo.title() == "(1) My desk"
    expect shown_figures(ann) == ["0", "0", "0", "Even"]
    expect shown_figures(bo) == ["1.5", "3", "0", "1.5 above"]
    expect shown_figures(team.cy.open_tab("/")) == ["1.5", "0", "0", "1.5 below"]
  })
}

test "excused work is shown apart from work taken, and counts toward the standing" {
  play(() => {
    team = new_team()
    for _ in 0..4 { _ = enter(team.ann, :large) }
    _ = away(team, team.bo_id, 2, 5)
    wait(24h)
    expect shown_figures(team.bo.open_tab("/")) == ["16", "0", "16", "Even"]
    expect shown_figures(team.cy.open_tab("/")) == ["32", "32", "0", "Even"]
  })
}

test "a link that could run a script is refused, and what was typed stays" {
  play(() => {
    tab = new_team().ann.open_tab("/")
    tab.type("What's the change?", "Sneaky")
    tab.type("Link (optional)", "javascript:alert(1)")
    tab.click(css("input[value=small]"))
    tab.click("Find a reviewer")
    expect tab.is_visible("Enter a link that starts with https://, or leave this blank.")
    expect tab.value("What's the change?") == "Sneaky"
  })
}

test "a change is entered once, whatever the network does" {
  play(() => {
    team = new_team()
    tab = team.ann.open_tab("/")
    tab.type("What's the change?", "Cache the index")
    tab.click(css("input[value=large]"))
    tab.set_network(each(:lost_request(1), :lost_reply(1), :repeat(5s)))
    tab.click("Find a reviewer")
    wait(45s)
    expect team.members().map(figures) == ["0 / 0 / 0", "4 / 8 / 0", "4 / 0 / 0"]
  })
}

test "one reviewer hands a review back with a reason, and the next finishes it" {
  play(() => {
    team = new_team()
    _ = enter(team.ann, :small, title: "Fix")
    bo = team.bo.open_tab("/")
    bo.click("Hand back Fix")
    bo.type("Reason", " ")
    bo.click("Hand it back")
    expect bo.is_visible("Give a reason, in up to 500 characters.")
    bo.type("Reason", "I paired on it")
    bo.click("Hand it back")
    expect bo.is_visible("#1 goes to cy.") and bo.is_visible("You have nothing to review.")

    cy = team.cy.open_tab("/")
    cy.click("Finish Fix")
    expect cy.is_visible("You've finished #1.")
      and shown_figures(cy) == ["0.5", "1", "0", "0.5 above"]
  })
}

test "an author whose change has a reviewer has no buttons, and is told whom to ask" {
  play(() => {
    team = new_team()
    (author, lead) = each((copy team.cy, "a lead"), (copy team.lead, "another lead"))
    _ = enter(author, :small, title: "Fix")
    for address in ["/", "/changes/1"] {
      tab = author.open_tab(address)
      expect tab.count(css(".actions button")) == 0
      expect tab.is_visible("To withdraw it, ask ann or {lead}.")
      reviewers_tab = team.ann.open_tab(address)
      expect reviewers_tab.is_visible("Withdraw Fix")
      expect not reviewers_tab.screen().contains("To withdraw it")
    }
  })
}

test "all that an author can do to their waiting change is withdraw it" {
  play(() => {
    team = new_team()
    for id in [team.bo_id, team.cy_id] { _ = away(team, id, 1, 1) }
    _ = enter(team.ann, :small, title: "Fix")
    tab = team.ann.open_tab("/")
    expect tab.texts(css("#authored button")) == ["Withdraw"]
    tab.click("Withdraw Fix")
    tab.click(css("dialog .danger"))
    expect tab.is_visible("You aren't waiting for any reviews.")
    tab.close()
    wait(24h)
    expect reviewing(team.bo) == []
  })
}

test "a reviewer whose Finish arrives too late is told why" {
  play(() => {
    team = new_team()
    _ = enter(team.ann, :small, title: "Fix")
    tab = team.bo.open_tab("/")
    tab.set_network(:late_request(2s))
    tab.click("Finish Fix")
    _ = hand_back(team.lead, 1)
    expect becomes_true(10s, () => tab.is_visible("This review isn't with you."))
    expect reviewing(team.cy) == [1]
  })
}

fn notices(tab: BrowserTab) -> List<Text> { tab.texts(css(".alert")) }

test "the desk says when someone is on a day off or winding down, and keeps up at midnight" {
  play(() => {
    team = new_team()
    works(team, team.bo_id, :tuesday, :friday)
    _ = away(team, team.bo_id, 3, 5)
    tab = team.bo.open_tab("/")
    expect notices(tab) == [
      "Today is your day off, so you gather no share and aren't dealt reviews. You keep those that you hold.",
    ]
    expect not tab.is_visible("Pause for today")

    wait(15h)
    expect notices(tab) == [
      "You're winding down before your leave on Mar 3, 2027. You're only dealt a medium or large change, or share in one, if nobody who isn't winding down can take it.",
    ]
    expect tab.is_visible("Pause for today")
  })
}

test "someone who looks in while they're away is told when that ends" {
  play(() => {
    team = new_team()
    _ = away(team, team.bo_id, 1, 5)
    _ = away(team, team.cy_id, 3, 5)
    expect team.bo.open_tab("/").has_text(css(".alert"), "You're away through Mar 5, 2027.")
    expect team.cy.open_tab("/").count(css(".alert")) == 0
  })
}

test "someone who is away isn't promised an empty desk, since changes may be waiting for them" {
  play(() => {
    team = new_team()
    _ = away(team, team.bo_id, 1, 1)
    _ = away(team, team.cy_id, 1, 2)
    for _ in 0..3 { _ = enter(team.ann, :large) }
    expect team.bo.open_tab("/").texts(css(".alert")) == [
      "You're away through Mar 1, 2027. Until then you gather no share and aren't dealt reviews.",
    ]
    wait(24h)
    expect reviewing(team.bo) == [1, 2, 3]
  })
}

test "the desk gives the end of leave that's recorded in several parts" {
  play(() => {
    team = new_team()

    // A day off between two parts still ends the first.
    works(team, team.bo_id, :monday, :thursday)
    for (first, last) in [(4, 10), (1, 3), (11, 11), (13, 14)] {
      _ = away(team, team.bo_id, first, last)
    }

    (day, last) = each((1, some(11)), (11, some(11)), (12, none), (13, some(14)))
    wait(24h * (day - 1))
    told = notices(team.bo.open_tab("/")).filter(it => it.starts_with("You're away"))
    expect told.map(it => Text(it.cut('.').0))
      == if last is some(it) { ["You're away through Mar {it}, 2027"] } else { [] }
    expect team.bo.open_tab("/absences").count(css(".data-table tbody tr")) == 4
  })
}

test "the notices are as wide as the column under them, and leave its figures room" {
  set_time_limit(2m)
  play(() => {
    team = new_team()
    _ = away(team, team.bo_id, 2, 2)
    tab = team.bo.open_tab("/")
    for width in [390, 1200, 1600] {
      tab.resize(width, 800)
      (notice, stats) = (tab.bounding_box(css(".alert")), tab.bounding_box(css(".stats")))
      expect (notice.x, notice.width) == (stats.x, stats.width)
      expect stats.y - notice.y - notice.height >= 24.0
    }

    // With no notice, no gap is left for one.
    plain = team.cy.open_tab("/")
    plain.resize(1200, 800)
    expect plain.bounding_box(css(".stats")).y == plain.bounding_box(css(".with-aside")).y
  })
}

test "someone pauses and resumes at their desk, until the limit says when they next can" {
  play(() => {
    team = new_team()
    pause(team.bo)
    wait(24h)
    tab = team.bo.open_tab("/")
    expect notices(tab) == []
    tab.click("Pause for today")
    expect notices(tab) == [
      "You're paused for the rest of today, so you gather no share and aren't dealt reviews. You keep those that you hold.",
    ]
    expect enter(team.ann, :small) == "cy"
    tab.click("Resume")
    expect notices(tab) == [] and enter(team.ann, :small) == "bo"

    tab.close()
    wait(24h)
    later = team.bo.open_tab("/")
    expect later.screen().contains("You can pause again on Mar 8, 2027.")
    expect not later.is_visible("Pause for today")
  })
}

test "the hand-back dialog says that a review will be excused just when it then is" {
  play(() => {
    team = new_team()
    _ = enter(team.ann, :large, title: "Fix")
    (person, address) =
      each((copy team.bo, "/"), (copy team.bo, "/changes/1"), (copy team.lead, "/changes/1"))
    tab = person.open_tab(address)
    tab.click("Hand back Fix")
    tab.type("Reason", "I won't get to it")

    // The dialog keeps up while it's open.
    (leaver_id, first) = each((copy team.bo_id, 2), (copy team.bo_id, 3), (copy team.cy_id, 2))
    _ = away(team, leaver_id, first, 5)
    wait(5s)
    told = tab.texts(css("dialog .alert"))
    tab.click("Hand it back")
    if leaver_id == team.bo_id and first == 2 {
      expect figures(team.bo) == "4 / 0 / 8"
        and told == [
          "bo is winding down before leave, so this review will be excused. Handing it back leaves nothing to make up.",
        ]
    } else {
      expect figures(team.bo) == "4 / 0 / 0" and told == []
    }
  })
}

const pause_offer = "Pause me for the rest of today"

test "a reviewer may pause as they hand back, from their desk or from the change's screen" {
  play(() => {
    team = new_team()
    _ = enter(team.ann, :small, title: "Fix")
    (tab, is_ticked) = (team.bo.open_tab(each("/", "/changes/1")), each(true, false))
    tab.click("Hand back Fix")
    tab.type("Reason", "I'm swamped")
    if is_ticked { tab.click(pause_offer) }
    tab.click("Hand it back")
    expect reviewing(team.cy) == [1] and team.bo.send(Server.desk.mine()).is_paused == is_ticked
  })
}

test "a pause isn't offered to someone who can't pause, is paused, or hands back for another" {
  play(() => {
    team = new_team()
    (di, _) = invited("di", :lead)
    _ = enter(team.ann, :small, title: "Fix")
    (person, address) = each((copy team.bo, "/"), (copy team.bo, "/changes/1"), (di, "/changes/1"))
    if each(true, false) { pause(team.bo) } else { works(team, team.bo_id, :tuesday, :friday) }
    tab = person.open_tab(address)
    tab.click("Hand back Fix")
    expect not tab.is_visible(pause_offer)
    tab.type("Reason", "Not mine")
    tab.click("Hand it back")
    expect reviewing(team.cy) == [1]
  })
}

test "a hand-back is refused with its pause, if that stops being allowed while the dialog is open" {
  play(() => {
    team = new_team()
    _ = enter(team.ann, :small, title: "Fix")
    tab = team.bo.open_tab("/")
    tab.click("Hand back Fix")
    tab.type("Reason", "I'm swamped")
    tab.click(pause_offer)
    works(team, team.bo_id, :tuesday, :friday)
    wait(5s)
    tab.click("Hand it back")
    expect tab.has_text(css("dialog form"), "You can't pause on your day off.")
    expect reviewing(team.bo) == [1]
  })
}
