// What fits on the People screen, in a real browser.
import calls { Edit }
import test_tabs { BoundingBox, BrowserTab, css }
import server/scenarios
import ../share/week { Weekday }
import ./main { play }
import ./people
import ./team { new_team, week_of, works }
import ./users { invited, signed_in }

with scenarios, test_tabs

// This is to the nearest pixel, since an icon is a tenth of one wider than its place on a card.
fn is_inside(part: BoundingBox, whole: BoundingBox) -> Bool {
  overhangs = [
    whole.x - part.x,
    whole.y - part.y,
    part.x + part.width - whole.x - whole.width,
    part.y + part.height - whole.y - whole.height,
  ]

  overhangs.all(it => it < 0.5)
}

// Each match has to be all inside its cell, and that inside the window.
fn expect_whole(tab: BrowserTab, selector: Str, width: Int) {
  cells = tab.bounding_boxes(css("td:has({selector})"))
  for part in tab.bounding_boxes(css("td {selector}")) {
    expect cells.any(cell => is_inside(part, cell) and cell.x + cell.width <= F64(width))
  }
}

test "People shows each badge, address and week, from a phone to a wide screen" {
  set_time_limit(2m)
  play(() => {
    team = new_team()
    works(team, team.ann_id, :monday, :saturday)
    team.lead.send(Server.people.invite("Maria Fernandez", "maria.fernandez@example.com", :member))
    team.lead.send(
      Server.people.invite("Christopher Anderson", "christopher.anderson@eng.example.com", :member)
    )
    team.lead.send(Server.people.set_disabled(invited("jonathan.whitfield").1, true))
    tab = team.lead.open_tab("/people")
    for width in [1920, 1280, 1024, 768, 390] {
      tab.resize(width, 2400)
      expect tab.texts(css("td .badge")) == ["Invited", "Disabled", "Invited"]
      expect tab.is_visible("ann's week: Mon, Tue, Wed, Thu, Fri, Sat")
      for selector in [".badge", "small", ".week > span", ".week > svg"] {
        expect_whole(tab, selector, width)
      }

      expect not tab.overflows_horizontally(css("html"))
    }
  })
}

// Nothing in any row is cut off, and nothing has to be scrolled to sideways. A button's padding may
// hang outside its cell, as the menu's does in the last one.
fn expect_all_whole(tab: BrowserTab, width: Int) {
  for selector in ["span", "small", "input", "svg"] { expect_whole(tab, selector, width) }
  expect tab.bounding_boxes(css("td button"))
    .all(it => 0.0 <= it.x and it.x + it.width <= F64(width))
  for selector in ["html", ".data-table", "td:not(:last-child)", "td span", "td button"] {
    expect not tab.overflows_horizontally(css(selector))
  }
}

test "nothing in any row is cut off at any width, however long its name, address or week" {
  set_time_limit(10m)
  play(() => {
    lead = signed_in("admin")
    names = ["Di", "W".repeat(100), "Wolfeschlegelsteinhausen ".repeat(4), "陳".repeat(100)]
    addresses = ["di@example.com", "{"w".repeat(64)}@{"{"m".repeat(60)}.".repeat(3)}com"]
    for i, name in names {
      for address in addresses {
        lead.send(Server.people.invite(name, "{i}{address[1..]}", :member))
      }
    }

    for i, person in lead.send(Server.people.list()) {
      _ = lead.send(
        Server.people.set_week(
          person.id,
          Edit.of(person.week, week_of(:monday, Weekday.all[6 - i % 7])),
        )
      )
      if i % 3 == 1 { lead.send(Server.people.set_disabled(person.id, true)) }
    }

    tab = lead.open_tab("/people")
    for width in 390..=1920 by 17 {
      tab.resize(width, 800)
      expect tab.count(css("tbody tr .person")) == 9
      expect_all_whole(tab, width)
    }
  })
}

test "a large team is all on the one page, however it's sorted" {
  set_time_limit(2m)
  play(() => {
    lead = signed_in("admin")
    for i in 0..60 {
      lead.send(Server.people.invite("Person {i}", "p{i}@example.com", :member))
    }

    tab = lead.open_tab("/people")
    expect tab.count(css("td .badge")) == 60
    tab.click(css("th button", text: "Name"))
    addresses = tab.texts(css("td small"))
    expect addresses.size == 61 and addresses.last() == "admin@example.com"
  })
}
