// What a lead does on the People screen, and what fits on it in a real browser.
import calls { Edit }
import test_tabs { BoundingBox, BrowserTab, css }
import server/scenarios { anonymous, checkpoint, wait }
import ../share/week { Weekday }
import ./inbox { mailed_code }
import ./main { play }
import ./people
import ./reset
import ./team { new_team, week_of, works }
import ./users { invited, signed_in }

with scenarios, test_tabs

test "an admin invites someone as a lead, demotes them, and disables them" {
  set_time_limit(2m)
  play(() => {
    (office, since) = (signed_in("admin").open_tab("/account"), checkpoint())
    office.click("People")
    office.click("Invite someone")
    office.type("Their name", "ann")
    office.type("Their email", "ann@example.com")
    office.type("Their role", "lead")
    office.click("Invite")
    anonymous().send(Server.reset.set_password(mailed_code("ann", since), "a-password"))

    ann = signed_in("ann")
    expect ann.send(Server.people.list()).size == 2
    wait(3s)
    office.click("Manage ann")
    office.click("Make member")
    expect ann.send(Server.people.list()) fails e and e.kind is :forbidden
    office.click("Manage ann")
    office.click("Disable account")
    office.click("Disable")
    expect ann.send(Server.people.list()) fails e and e.kind is :signed_out
  })
}

test "a lead takes someone off the rota, which they can't do themselves" {
  set_time_limit(2m)
  play(() => {
    (ann, ann_id) = invited("ann")
    expect ann.send(Server.people.set_on_rota(ann_id, false)) fails e and e.kind is :forbidden
    expect not ann.open_tab("/").is_visible("People")

    tab = signed_in("admin").open_tab("/people")
    expect tab.is_checked("ann is on the rota") and not tab.is_checked("Admin is on the rota")
    tab.click("ann is on the rota")
    tab.reload()
    expect not tab.is_checked("ann is on the rota")
  })
}

test "a lead sets a working week, which can't be empty" {
  set_time_limit(2m)
  play(() => {
    _ = invited("ann")
    tab = signed_in("admin").open_tab("/people")
    tab.click("ann's week: Every day")
    for day in Weekday.all { tab.click(day.label) }
    tab.click("Save")
    expect tab.has_text(css("dialog form"), "Choose from one to seven days.")
    for day in ["Sunday", "Tuesday"] { tab.click(day) }
    tab.click("Save")
    tab.reload()
    expect tab.is_visible("ann's week: Tue, Sun") and tab.is_visible("Admin's week: Every day")
  })
}

test "the working weeks line up with their heading" {
  set_time_limit(2m)
  play(() => {
    _ = invited("ann")
    tab = signed_in("admin").open_tab("/people")
    tab.resize(1400, 800)
    heading = tab.bounding_box(css("th *", text: "Working week"))
    expect tab.bounding_boxes(css(".week > span")).map(it => it.x) == [heading.x, heading.x]
  })
}

// This is to the nearest pixel, since an icon is a tenth of one wider than its place on a card.
fn is_inside(part: BoundingBox, whole: BoundingBox) -> Bool {
  overhangs = [
    whole.x - part.x,
    whole.y - part.y,
    part.x + part.width - whole.x - whole.width,
    part.y + part.height - whole.y - whole.height,
  ]

  overhangs.all(it => it < 0.5)
}

// Each match has to be all inside its cell, and that inside the window.
fn expect_whole(tab: BrowserTab, selector: Str, width: Int) {
  cells = tab.bounding_boxes(css("td:has({selector})"))
  for part in tab.bounding_boxes(css("td {selector}")) {
    expect cells.any(cell => is_inside(part, cell) and cell.x + cell.width <= F64(width))
  }
}

test "People shows each badge, address and week, from a phone to a wide screen" {
  set_time_limit(2m)
  play(() => {
    team = new_team()
    works(team, team.ann_id, :monday, :saturday)
    team.lead.send(Server.people.invite("Maria Fernandez", "maria.fernandez@example.com", :member))
    team.lead.send(
      Server.people.invite("Christopher Anderson", "christopher.anderson@eng.example.com", :member)
    )
    team.lead.send(Server.people.set_disabled(invited("jonathan.whitfield").1, true))
    tab = team.lead.open_tab("/people")
    for width in [1920, 1280, 1024, 768, 390] {
      tab.resize(width, 2400)
      expect tab.texts(css("td .badge")) == ["Invited", "Disabled", "Invited"]
      expect tab.is_visible("ann's week: Mon, Tue, Wed, Thu, Fri, Sat")
      for selector in [".badge", "small", ".week > span", ".week > svg"] {
        expect_whole(tab, selector, width)
      }

      expect not tab.overflows_horizontally(css("html"))
    }
  })
}

// Nothing in any row is cut off, and nothing has to be scrolled to sideways. A button's padding may
// hang outside its cell, as the menu's does in the last one.
fn expect_all_whole(tab: BrowserTab, width: Int) {
  for selector in ["span", "small", "input", "svg"] { expect_whole(tab, selector, width) }
  expect tab.bounding_boxes(css("td button"))
    .all(it => 0.0 <= it.x and it.x + it.width <= F64(width))
  for selector in ["html", ".data-table", "td:not(:last-child)", "td span", "td button"] {
    expect not tab.overflows_horizontally(css(selector))
  }
}

test "nothing in any row is cut off at any width, however long its name, address or week" {
  set_time_limit(10m)
  play(() => {
    lead = signed_in("admin")
    names = ["Di", "W".repeat(100), "Wolfeschlegelsteinhausen ".repeat(4), "陳".repeat(100)]
    addresses = ["di@example.com", "{"w".repeat(64)}@{"{"m".repeat(60)}.".repeat(3)}com"]
    for i, name in names {
      for address in addresses {
        lead.send(Server.people.invite(name, "{i}{address[1..]}", :member))
      }
    }

    for i, person in lead.send(Server.people.list()) {
      _ = lead.send(
        Server.people.set_week(
          person.id,
          Edit.of(person.week, week_of(:monday, Weekday.all[6 - i % 7])),
        )
      )
      if i % 3 == 1 { lead.send(Server.people.set_disabled(person.id, true)) }
    }

    tab = lead.open_tab("/people")
    for width in 390..=1920 by 17 {
      tab.resize(width, 800)
      expect tab.count(css("tbody tr .person")) == 9
      expect_all_whole(tab, width)
    }
  })
}

test "a large team is all on the one page, however it's sorted" {
  set_time_limit(2m)
  play(() => {
    lead = signed_in("admin")
    for i in 0..60 {
      lead.send(Server.people.invite("Person {i}", "p{i}@example.com", :member))
    }

    tab = lead.open_tab("/people")
    expect tab.count(css("td .badge")) == 60
    tab.click(css("th button", text: "Name"))
    addresses = tab.texts(css("td small"))
    expect addresses.size == 61 and addresses.last() == "admin@example.com"
  })
}
