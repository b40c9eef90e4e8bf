// What fits on the People screen, in a real browser.
import test_tabs { BoundingBox, BrowserTab, css }
import server/scenarios
import ./main { play }
import ./people { invited }
import ./team { new_team, works }

with scenarios, test_tabs

fn is_inside(part: BoundingBox, whole: BoundingBox) -> Bool {
  whole.x <= part.x
    and part.x + part.width <= whole.x + whole.width
    and whole.y <= part.y
    and part.y + part.height <= whole.y + whole.height
}

// Each match has to be all inside its cell, and that inside the window.
fn expect_whole(tab: BrowserTab, selector: Str, width: Int) {
  cells = tab.bounding_boxes(css("td:has({selector})"))
  for part in tab.bounding_boxes(css("td {selector}")) {
    expect cells.any(cell => is_inside(part, cell) and cell.x + cell.width <= F64(width))
  }
}

test "People shows each badge, address and week, from a phone to a wide screen" {
  set_time_limit(2m)
  play(() => {
    team = new_team()
    works(team, team.ann_id, :monday, :saturday)
    team.lead.send(Server.people.invite("Maria Fernandez", "maria.fernandez@example.com", :member))
    team.lead.send(
      Server.people.invite("Christopher Anderson", "christopher.anderson@eng.example.com", :member)
    )
    team.lead.send(Server.people.set_disabled(invited("jonathan.whitfield").1, true))
    tab = team.lead.open_tab("/people")
    for width in [1920, 1280, 1024, 768, 390] {
      tab.resize(width, 2400)
      expect tab.texts(css("td .badge")) == ["Invited", "Disabled", "Invited"]
      expect tab.is_visible("ann's week: Mon, Tue, Wed, Thu, Fri, Sat")
      for selector in [".badge", "small", ".week > span", ".week > svg"] {
        expect_whole(tab, selector, width)
      }

      expect not tab.overflows_horizontally(css("html"))
    }
  })
}
