import tasks
import server/scenarios { kill, start, wait }
import ../share/sizes { ChangeSize }
import ./main { play }
import ./people
import ./reviews
import ./team { away, enter, figures, hand_back, in_march, move_to, new_team, reviewing }

with scenarios

test "someone who is away gathers no share, and comes back to no backlog" {
  play(() => {
    team = new_team()
    _ = away(team, team.bo_id, 1, 2)
    for _ in 0..5 { expect enter(team.ann, :large) == "cy" }
    expect team.members().map(figures) == ["0 / 0 / 0", "0 / 0 / 0", "40 / 40 / 0"]
    wait(48h)
    expect List.filled_by(4, _ => enter(team.ann, :small)) == ["bo", "cy", "bo", "cy"]
  })
}

test "an absence runs from the start of its first day to the end of its last, in the team's zone" {
  play(() => {
    team = new_team()
    _ = away(team, team.bo_id, 2, 2)
    team.lead.send(Server.people.set_on_rota(team.cy_id, false))
    _ = team.lead.send(move_to("Asia/Tokyo"))  // It's 18:00 there.
    expect enter(team.ann, :small) == "bo"
    for (delay, held) in [(5h + 58m, 1), (4m, 0), (23h + 56m, 0), (4m, 1)] {
      wait(delay)
      expect reviewing(team.bo).size == held
    }
  })
}

test "open reviews move on when an absence begins, even if the server was down at midnight" {
  play(() => {
    team = new_team()
    _ = away(team, team.bo_id, 2, 9)
    for _ in 0..3 { _ = enter(team.ann, :small) }
    team.bo.send(Server.reviews.finish(1))
    kill()
    wait(24h)
    start([])
    wait(1m)
    expect reviewing(team.bo) == [] and reviewing(team.cy) == [2, 3]
    expect team.members().map(figures) == ["0 / 0 / 0", "1.5 / 1 / 1", "2.5 / 2 / 0"]
  })
}

test "someone keeps their reviews when they leave the rota, but not when they're disabled" {
  play(() => {
    team = new_team()
    _ = enter(team.ann, :small)
    team.lead.send(Server.people.set_on_rota(team.bo_id, false))
    expect reviewing(team.bo) == [1]
    team.lead.send(Server.people.set_disabled(team.bo_id, true))
    expect reviewing(team.cy) == [1]
  })
}

test "a change waits while everyone is away, and is shared by those who come back together" {
  play(() => {
    team = new_team()
    for id in [team.bo_id, team.cy_id] { _ = away(team, id, 1, 1) }
    for _ in 0..2 { expect enter(team.ann, :medium) == "nobody" }
    expect team.members().map(figures) == ["0 / 0 / 0", "0 / 0 / 0", "0 / 0 / 0"]
    wait(24h)
    expect reviewing(team.bo) == [1] and reviewing(team.cy) == [2]
    expect team.members().map(figures) == ["0 / 0 / 0", "3 / 3 / 0", "3 / 3 / 0"]
  })
}

test "an absence that's recorded late passes on the share for just those days, and can be undone" {
  play(() => {
    team = new_team()
    for size in [ChangeSize.small, :large, :medium] {
      _ = enter(team.ann, size)
      wait(24h)
    }

    as_dealt: List<Text> = ["0 / 0 / 0", "6 / 4 / 0", "6 / 8 / 0"]
    expect team.members().map(figures) == as_dealt
    absence = away(team, team.bo_id, 2, 2)
    expect team.members().map(figures) == ["0 / 0 / 0", "2 / 4 / 0", "10 / 8 / 0"]

    moved = Edit.of(absence.details, in_march(3, 3))
    details = team.lead.send(Server.absences.update(team.bo_id, absence.id, moved))
    expect team.members().map(figures) == ["0 / 0 / 0", "4.5 / 4 / 0", "7.5 / 8 / 0"]
    team.lead.send(Server.absences.remove(Seen.of(Absence { ..absence, details })))
    expect team.members().map(figures) == as_dealt
  })
}

test "reviews that were dealt during an illness move on, even if it's only recorded afterward" {
  play(() => {
    team = new_team()
    for count in [2, 4, 2] {
      wait(24h)
      for _ in 0..count { _ = enter(team.ann, :large) }
    }

    // It's March 4, and Bo was dealt #3 and #5 yesterday.
    expect reviewing(team.bo) == [1, 3, 5, 7]
    _ = away(team, team.bo_id, 3, 3)
    expect reviewing(team.bo) == [1, 7]
    expect team.members().map(figures) == ["0 / 0 / 0", "16 / 16 / 0", "48 / 48 / 0"]
  })
}

test "removing an absence gives no share for changes that were dealt without that person" {
  play(() => {
    team = new_team()
    absence = away(team, team.bo_id, 1, 5)
    _ = enter(team.ann, :large)
    team.lead.send(Server.absences.remove(Seen.of(absence)))
    expect team.members().map(figures) == ["0 / 0 / 0", "0 / 0 / 0", "8 / 8 / 0"]
  })
}

test "a change that has lost all its shares is divided afresh when it's dealt again, for good" {
  play(() => {
    team = new_team()
    cys_absence = away(team, team.cy_id, 1, 1)
    expect enter(team.ann, :large) == "bo"
    expect team.members().map(figures) == ["0 / 0 / 0", "8 / 8 / 0", "0 / 0 / 0"]
    bos_absence = away(team, team.bo_id, 1, 1)
    expect team.members().map(figures) == ["0 / 0 / 0", "0 / 0 / 0", "0 / 0 / 0"]

    for absence in [cys_absence, bos_absence] {
      team.lead.send(Server.absences.remove(Seen.of(absence)))
      expect team.members().map(figures) == ["0 / 0 / 0", "0 / 0 / 0", "8 / 8 / 0"]
      expect reviewing(team.bo) == [] and reviewing(team.cy) == [1]
    }
  })
}

test "a change that has lost all its shares, and isn't dealt again, can get them back" {
  play(() => {
    team = new_team()
    _ = away(team, team.cy_id, 1, 1)
    expect enter(team.ann, :large) == "bo"
    (bo_took, cy_took) = if each(true, false) {
      team.bo.send(Server.reviews.finish(1))
      (8, 0)
    } else {
      _ = hand_back(team.bo, 1)
      (0, 8)
    }

    wait(24h)
    yesterday = away(team, team.bo_id, 1, 1)
    expect team.members().map(figures) == ["0 / 0 / 0", "0 / {bo_took} / 0", "0 / {cy_took} / 0"]
    team.lead.send(Server.absences.remove(Seen.of(yesterday)))
    expect team.members().map(figures) == ["0 / 0 / 0", "8 / {bo_took} / 0", "0 / {cy_took} / 0"]
  })
}

test "a review that was dealt during an absence returns to the same person only in their turn" {
  play(() => {
    team = new_team()
    _ = away(team, team.cy_id, 1, 1)
    for _ in 0..2 { expect enter(team.ann, :large) == "bo" }
    wait(24h)
    yesterday = away(team, team.bo_id, 1, 1)
    if each(true, false) { team.lead.send(Server.absences.remove(Seen.of(yesterday))) }
    expect reviewing(team.bo) == [1] and reviewing(team.cy) == [2]
    expect team.members().map(figures) == ["0 / 0 / 0", "8 / 8 / 0", "8 / 8 / 0"]
  })
}

test "an absence that arrives with a change leaves its person nothing, whichever is first" {
  play(() => {
    team = new_team()
    _ = simulate(only: [], () => tasks.map_index(2, i => {
      if i == 0 { _ = enter(team.ann, :large) } else { _ = away(team, team.bo_id, 1, 1) }
    }))

    expect team.members().map(figures) == ["0 / 0 / 0", "0 / 0 / 0", "8 / 8 / 0"]
      and reviewing(team.cy) == [1]
  })
}

test "only a lead records, edits or removes an absence" {
  play(() => {
    team = new_team()
    absence = away(team, team.bo_id, 8, 9)
    longer = Edit.of(absence.details, in_march(8, 30))
    expect team.bo.send(Server.absences.record(team.bo_id, in_march(1, 2))) fails e
      and e.kind is :forbidden
    expect team.bo.send(Server.absences.update(team.bo_id, absence.id, longer)) fails e
      and e.kind is :forbidden
    expect team.bo.send(Server.absences.remove(Seen.of(absence))) fails e and e.kind is :forbidden
    expect team.bo.send(move_to("Asia/Tokyo")) fails e and e.kind is :forbidden
  })
}

test "a lead's mistakes are refused, and so is a removal from a screen that's behind" {
  play(() => {
    team = new_team()
    absence = away(team, team.bo_id, 8, 10)
    expect team.lead.send(
      Server.absences.record(team.bo_id, each(in_march(10, 12), in_march(1, 8)))
    ) fails e and e.message == "They're already recorded as away on some of those days."
    expect team.lead.send(move_to("Mars")) fails e and e.message == "That isn't a time zone."

    _ = team.lead.send(
      Server.absences.update(team.bo_id, absence.id, Edit.of(absence.details, in_march(8, 12)))
    )
    expect team.lead.send(Server.absences.remove(Seen.of(absence))) fails e
      and e.code == "changed_elsewhere"
  })
}
