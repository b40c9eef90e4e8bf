// Bars for each person: their fair share, the work that they took, and any that they were excused.
import avatar { Avatar }
import ../../src/fairness { Presence, Reviewer }
import ./wording

pub view ShareChart(reviewers: [Reviewer]) {
  live top = top_of_scale(reviewers)

  <ul class="chart" aria-label="Fair share against work taken, in points">
    for reviewer in reviewers {
      <li>
        <span class="person">
          <Avatar name={reviewer.name}/>
          <span class="name">{reviewer.name}</span>
          <PresenceBadge presence={reviewer.presence}/>
          if reviewer.presence is not :left { <StateBadges reviewer={reviewer}/> }
        </span>
        <div class="bars">
          <Bar kind="share" label="Fair share" points={reviewer.share} top={@top}/>
          <Bar kind="taken" label="Work taken" points={reviewer.taken} top={@top}/>
          if reviewer.excused > 0.0 {
            <Bar kind="excused" label="Work excused" points={reviewer.excused} top={@top}/>
          }
        </div>
      </li>
    }
  </ul>
}

// Everyone is drawn to one scale, so that they can be compared.
pub fn top_of_scale(reviewers: [Reviewer]) -> F64 {
  var top = 1.0
  for reviewer in reviewers {
    top = max(max(top, reviewer.share), max(reviewer.taken, reviewer.excused))
  }

  top
}

view Bar(kind: Literal, label: Str, points: F64, top: F64) {
  <div class="measure">
    <span
      class="bar fill-{kind}"
      role="img"
      aria-label={label}
      style.width="{100.0 * points / top}%"
    ></span>
    <span class="figure number">{wording.points(points)}</span>
  </div>
}

view PresenceBadge(presence: Presence) {
  match presence {
    :here => ""
    :away => <span class="badge warning">"Away"</span>
    :off_rota => <span class="badge">"Off the rota"</span>
    :left => <span class="badge">"Left"</span>
  }
}

view StateBadges(reviewer: Reviewer) {
  if reviewer.is_day_off { <span class="badge">"Day off"</span> }
  if reviewer.is_winding_down { <span class="badge">"Winding down"</span> }
  if reviewer.is_paused { <span class="badge primary">"Paused"</span> }
}
