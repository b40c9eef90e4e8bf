// Longer scenes, in which several rules meet. Each reads back the figures, the screens and the
// mail.
import test_tabs { css, open_tab }
import server/scenarios { TestClient, checkpoint, wait }
import ../share/spans { Span }
import ./fairness
import ./inbox { mail_to, mailed_code }
import ./main { play }
import ./people
import ./reviews
import ./team {
  ask_again, away, enter, figures, hand_back, march, new_team, pause, reviewing, works,
}
import ./users { sign_in_by_form, signed_in }

with scenarios, test_tabs

test "an excused hand-back makes room for the next change, and each that waits says why" {
  play(() => {
    team = new_team()
    _ = away(team, team.bo_id, 1, 1)
    for _ in 0..5 { expect enter(team.ann, :medium) == "cy" }
    wait(24h)
    team.lead.send(Server.people.set_disabled(team.cy_id, true))
    expect reviewing(team.bo) == [1, 2, 3] and figures(team.bo) == "0 / 9 / 0"
    _ = away(team, team.bo_id, 3, 5)
    expect hand_back(team.bo, 1) == "nobody"
    expect reviewing(team.bo) == [2, 3, 4] and figures(team.bo) == "0 / 9 / 3"

    tab = team.ann.open_tab("/")
    expect tab.texts(css("#authored .warning")) == [
      "waiting until someone can take it",
      "waiting, since everyone who could take it holds 3 delayed changes",
    ]
    tab.visit("/changes/1")
    expect tab.has_text(css(".alert"), "It will be dealt as soon as someone can take it.")
    tab.visit("/changes/5")
    expect tab.has_text(css(".alert"), "already holds 3 delayed changes, which is the limit.")
  })
}

// Hands Bo's review back by its dialog, which has to say that it's excused and to offer no pause.
fn hand_back_excused(caller: TestClient, address: Str) {
  tab = caller.open_tab(address)
  tab.click("Hand back A change")
  expect tab.has_text(css("dialog .alert"), "so this review will be excused.")
  expect not tab.is_visible("Pause me for the rest of today")
  tab.type("Reason", "Leave is coming")
  tab.click("Hand it back")
  expect tab.is_visible("#1 goes to cy.")
}

test "someone who is off the rota is excused a hand-back before leave, and isn't offered a pause" {
  play(() => {
    team = new_team()
    expect enter(team.ann, :large) == "bo"
    team.lead.send(Server.people.set_on_rota(team.bo_id, false))
    _ = away(team, team.bo_id, 2, 5)
    hand_back_excused(team.bo, each("/", "/changes/1"))
    expect figures(team.bo) == "4 / 0 / 8" and figures(team.cy) == "12 / 8 / 0"
  })
}

test "a lead hands a review back on the weekend before its reviewer's leave" {
  play(() => {
    team = new_team()
    works(team, team.bo_id, :monday, :friday)
    _ = away(team, team.bo_id, 8, 12)
    wait(72h)
    expect enter(team.ann, :large) == "bo"
    wait(48h)
    note = "bo has today off. Their next working day is Mar 15, 2027."
      + " Their leave begins on Mar 8, 2027, and this review moves on then."
    expect team.ann.open_tab("/").texts(css(".day-off")) == [note]
    expect team.ann.open_tab("/changes/1").texts(css(".alert")) == [note]
    expect team.bo.open_tab("/").texts(css(".day-off")) == []  // His desk has its own notice.

    since = checkpoint()
    hand_back_excused(team.lead, "/changes/1")
    wait(1m)
    expect figures(team.bo) == "4 / 0 / 8" and figures(team.cy) == "12 / 8 / 0"
    expect mail_to("bo", since).size == 1
  })
}

test "a review that's excused twice is mailed at each step, and withdrawing it takes all back" {
  play(() => {
    (team, since) = (new_team(), checkpoint())
    expect enter(team.ann, :large) == "bo"
    wait(1m)
    team.lead.send(Server.people.set_on_rota(team.cy_id, false))
    _ = away(team, team.bo_id, 2, 5)
    expect hand_back(team.lead, 1) == "nobody"
    wait(1m)
    expect ask_again(team.lead, 1, team.bo_id) == "bo" and figures(team.bo) == "12 / 8 / 8"
    wait(24h)
    expect reviewing(team.bo) == [] and figures(team.bo) == "12 / 0 / 16"
    team.ann.send(Server.reviews.withdraw(1))
    expect figures(team.bo) == "0 / 0 / 0" and figures(team.cy) == "0 / 0 / 0"
    wait(1m)
    expect mail_to("bo", since) == [
      "It's your turn to review this change.",
      "A hand-back by Admin took this review from you, so you needn't go on with it.",
      "It's your turn to review this change.",
      "An absence took this review from you, so you needn't go on with it.",
    ]
  })
}

test "a pause before the team's first change starts the report, unless it's older than the span" {
  play(() => {
    team = new_team()
    pause(team.bo)
    wait(48h)
    expect enter(team.ann, :small) == "bo"
    wait(120h)
    (span, first, paused_days) = each((Span.all_time, 1, 1), (Span.week, 2, 0))
    report = team.lead.send(Server.fairness.report(span))
    expect report.period.first == march(first) and report.period.last == march(8)
    bo = report.reviewers[1]
    expect bo.paused_days == paused_days and (bo.share, bo.taken, bo.excused) == (0.5, 1.0, 0.0)
  })
}

test "the example in README.md runs as it's shown" {
  set_time_limit(2m)
  play(() => {
    (tab, since) = (open_tab("/"), checkpoint())
    sign_in_by_form(tab, "admin", "a-password")
    tab.click("People")
    for name in ["Ann", "Bo", "Cy"] {
      tab.click("Invite someone")
      tab.type("Their name", name)
      tab.type("Their email", "{name.lower_ascii()}@example.com")
      tab.click("Invite")
    }

    for name in ["Ann", "Bo", "Cy"] {
      tab.visit("/reset#{mailed_code(name, since)}")
      tab.type("Password", "a-password")
      tab.click("Set password")
    }

    tab.click("Sign in with it")
    sign_in_by_form(tab, "ann", "a-password")
    for (title, size, told) in [
      ("Rewrite billing", "large", "#1 goes to Bo."),
      ("Fix a typo", "small", "#2 goes to Cy."),
    ] {
      tab.type("What's the change?", title)
      tab.click(css("input[value={size}]"))
      tab.click("Find a reviewer")
      expect tab.is_visible(told)
    }

    tab.click("Rewrite billing")
    expect tab.texts(css(".step p"))
      == ["Tied with others who had no open or finished review, and was invited first."]
    tab.back()
    tab.click("Fix a typo")
    expect tab.texts(css(".step p")) == ["Furthest below their share, of the 2 who could take it."]

    cells = signed_in("admin").open_tab("/fairness").texts(css("tbody :is(th, td)"))
    expect cells.chunks(9).map(row => "{row[..3].join("|")}|{row[8]}")
      == ["Cy|4.5|1|3.5 below", "Ann|0.0|0|Even", "Bo|4.5|8|3.5 above"]
  })
}
