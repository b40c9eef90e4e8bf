import test_tabs { css }
import server/scenarios
import ./main { play }
import ./reviews
import ./team { enter, new_team }

with scenarios, test_tabs

test "changes are listed newest first, and can be searched, filtered and sorted" {
  set_time_limit(2m)
  play(() => {
    team = new_team()
    _ = enter(team.ann, :large, title: "Billing")
    _ = enter(team.ann, :small, title: "Typo")
    _ = enter(team.bo, :medium, title: "Cache")
    team.bo.send(Server.reviews.finish(1))

    tab = team.cy.open_tab("/changes")
    expect tab.texts(css("tbody :is(th, td)"))[..6]
      == ["Cache #3", "Medium", "In review", "bo", "cy", "now"]
    for (query, expected) in [
      ("", "Cache #3, Typo #2, Billing #1"),
      ("search=ann+TYP", "Typo #2"),
      ("filter=status:finished", "Billing #1"),
      ("filter=size:small", "Typo #2"),
      ("sort=-size", "Billing #1, Cache #3, Typo #2"),
    ] {
      tab.visit("/changes?{query}")
      expect tab.texts(css(".row-link")).join(", ") == expected
    }
  })
}

test "the second page starts where the first one ends" {
  play(() => {
    team = new_team()
    for _ in 0..27 { _ = enter(team.ann, :small) }
    second = team.bo.send(Server.archive.search(Query { page: 2, page_size: 25 }))
    expect second.total == 27 and second.rows.map(it => it.id) == [2, 1]
  })
}
