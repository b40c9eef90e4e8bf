// Two bars for each person: their fair share, and the work that they took, with any that they were
// excused on its end.
import avatar { Avatar }
import ../../src/fairness { Presence, Reviewer }
import ./wording

pub view ShareChart(reviewers: [Reviewer]) {
  live top = top_of_scale(reviewers)

  <ul class="chart" aria-label="Fair share against work taken and excused, in points">
    for reviewer in reviewers {
      <li>
        <span class="person">
          <Avatar name={reviewer.name}/>
          <span class="name">{reviewer.name}</span>
          <PresenceBadge presence={reviewer.presence}/>
          if reviewer.presence is not :left { <StateBadges reviewer={reviewer}/> }
        </span>
        <div class="bars">
          <div class="measure">
            <Bar kind="share" label="Fair share" points={reviewer.share} top={@top}/>
            <span class="figure number">{wording.points(reviewer.share)}</span>
          </div>
          <div class="measure">
            <Bar kind="taken" label="Work taken" points={reviewer.taken} top={@top}/>
            if reviewer.excused > 0.0 {
              <Bar kind="excused" label="Work excused" points={reviewer.excused} top={@top}/>
            }
            <span class="figure number">{work_figure(reviewer)}</span>
          </div>
        </div>
      </li>
    }
  </ul>
}

// Everyone is drawn to one scale, so that they can be compared.
pub fn top_of_scale(reviewers: [Reviewer]) -> F64 {
  var top = 1.0
  for reviewer in reviewers {
    top = max(max(top, reviewer.share), reviewer.taken + reviewer.excused)
  }

  top
}

fn work_figure(reviewer: Reviewer) -> Text {
  taken = wording.points(reviewer.taken)
  if reviewer.excused > 0.0 { "{taken} + {wording.points(reviewer.excused)}" } else { taken }
}

view Bar(kind: Literal, label: Str, points: F64, top: F64) {
  <span
    class="bar fill-{kind}"
    role="img"
    aria-label={label}
    style.width="{100.0 * points / top}%"
  ></span>
}

view PresenceBadge(presence: Presence) {
  match presence {
    :here => ""
    :away => <span class="badge warning">"Away"</span>
    :off_rota => <span class="badge">"Off the rota"</span>
    :left => <span class="badge">"Left"</span>
  }
}

view StateBadges(reviewer: Reviewer) {
  if reviewer.is_day_off { <span class="badge">"Day off"</span> }
  if reviewer.is_winding_down { <span class="badge">"Winding down"</span> }
  if reviewer.is_paused { <span class="badge primary">"Paused"</span> }
}
