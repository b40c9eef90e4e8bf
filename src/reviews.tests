import tasks
import server/scenarios
import ./main { play }
import ./team { enter, figures, hand_back, new_team, reviewing, ticket_of }
import ./users { invited }

with scenarios

test "a weight is shared by everyone but its author, and stays with whoever finishes it" {
  play(() => {
    team = new_team()
    expect enter(team.ann, :medium) == "bo"
    team.bo.send(Server.reviews.finish(1))
    expect team.members().map(figures) == ["0 / 0 / 0", "1.5 / 3 / 0", "1.5 / 0 / 0"]
    expect reviewing(team.bo) == []
  })
}

test "only the reviewer finishes a review, and only once" {
  play(() => {
    team = new_team()
    _ = enter(team.ann, :small)
    for other in [team.ann, team.cy, team.lead] {
      expect other.send(Server.reviews.finish(1)) fails e
        and e.message == "This review isn't with you."
    }

    team.bo.send(Server.reviews.finish(1))
    done = "This review has already been finished."
    expect team.bo.send(Server.reviews.finish(1)) fails e and e.message == done
    expect hand_back(team.bo, 1) fails e and e.message == done
    expect team.ann.send(Server.reviews.withdraw(1)) fails e and e.message == done
  })
}

test "handing back moves the work to the next in line, and leaves the shares" {
  play(() => {
    team = new_team()
    _ = enter(team.ann, :large)
    expect hand_back(team.bo, 1) == "cy"
    expect team.members().map(figures) == ["0 / 0 / 0", "4 / 0 / 0", "4 / 8 / 0"]
  })
}

test "a change that everyone has handed back waits for someone new" {
  play(() => {
    team = new_team()
    _ = enter(team.ann, :large)
    _ = hand_back(team.bo, 1)
    expect hand_back(team.cy, 1) == "nobody"
    expect reviewing(invited("di").0) == [1]
  })
}

test "an author can't have the reviewer changed, even if they're a lead" {
  play(() => {
    team = new_team()
    author = if each(true, false) { team.lead } else { team.cy }
    expect enter(author, :small) == "ann"
    expect hand_back(author, 1) fails e
      and e.message == "An author can't change who reviews their change."
    expect hand_back(team.bo, 1) fails e and e.kind is :forbidden
  })
}

test "a lead can hand a review back for someone, but not from a screen that's behind" {
  play(() => {
    team = new_team()
    _ = enter(team.ann, :small)
    with_bo = ticket_of(team.lead, 1)
    expect hand_back(team.lead, 1, seen: with_bo) == "cy"
    expect hand_back(team.lead, 1, seen: with_bo) fails e and e.code == "changed_elsewhere"
    expect reviewing(team.cy) == [1]
  })
}

test "withdrawing undoes a deal, so entering the change again gives the same reviewer" {
  play(() => {
    team = new_team()
    expect enter(team.ann, :large) == "bo"
    expect team.cy.send(Server.reviews.withdraw(1)) fails e and e.kind is :forbidden
    team.bo.send(Server.reviews.withdraw(1))
    expect team.members().map(figures) == ["0 / 0 / 0", "0 / 0 / 0", "0 / 0 / 0"]
    expect enter(team.ann, each(ChangeSize.all)) == "bo"
  })
}

test "a link can't be entered again until its review is over" {
  play(() => {
    team = new_team()
    entering = Server.reviews.enter("Fix", "https://git.example/pull/7", :small)
    _ = team.ann.send(entering)
    expect team.ann.send(entering) fails e and e.message == "That's already open, as #1."
    team.bo.send(Server.reviews.finish(1))
    expect team.ann.send(entering).id == 2
  })
}

test "of a finish and a withdrawal at the same moment, just one succeeds" {
  play(() => {
    team = new_team()
    _ = enter(team.ann, :large)
    racing = [
      (copy team.bo, Server.reviews.finish(1)),
      (copy team.lead, Server.reviews.withdraw(1)),
    ]
    replies = simulate(only: [], () => tasks.map_index(2, i => racing[i].0.post_call(racing[i].1)))
    expect replies.count(reply => reply.status() == 200) == 1
    expect figures(team.bo) == if replies[0].status() == 200 { "4 / 8 / 0" } else { "0 / 0 / 0" }
  })
}

test "a review is handed back once, even if the server crashes or its disk fails" {
  set_time_limit(5m)
  play(() => {
    team = new_team()
    _ = enter(team.ann, :large)
    same_call = team.bo.with_header("idempotency-key", "first")
    handing_back = Server.reviews.hand_back(Seen.of(ticket_of(team.bo, 1)), "No time", false)
    _ = simulate(() => same_call.post_call(handing_back))
    expect same_call.send(handing_back).reviewer == "cy"
    expect team.members().map(figures) == ["0 / 0 / 0", "4 / 0 / 0", "4 / 8 / 0"]
  })
}
