// A pair of bars for each person: their fair share, and the work that they took.
import avatar { Avatar }
import ../../src/fairness { Presence, Reviewer }
import ./wording

pub view ShareChart(reviewers: [Reviewer]) {
  live top = top_of_scale(reviewers)

  <ul class="chart" aria-label="Fair share against work taken, in points">
    for reviewer in reviewers {
      <li>
        <span class="person">
          <Avatar name={reviewer.name}/>
          <span class="name">{reviewer.name}</span>
          <PresenceBadge presence={reviewer.presence}/>
        </span>
        <div class="bars">
          <Bar kind="share" label="Fair share" points={reviewer.share} top={@top}/>
          <Bar kind="taken" label="Work taken" points={reviewer.taken} top={@top}/>
        </div>
      </li>
    }
  </ul>
}

// Everyone is drawn to one scale, so that they can be compared.
pub fn top_of_scale(reviewers: [Reviewer]) -> F64 {
  var top = 1.0
  for reviewer in reviewers { top = max(top, max(reviewer.share, reviewer.taken)) }
  top
}

view Bar(kind: Literal, label: Str, points: F64, top: F64) {
  <div class="measure">
    <span
      class="bar fill-{kind}"
      role="img"
      aria-label={label}
      style.width="{100.0 * points / top}%"
    ></span>
    <span class="figure number">{wording.points(points)}</span>
  </div>
}

view PresenceBadge(presence: Presence) {
  match presence {
    :here => ""
    :away => <span class="badge warning">"Away"</span>
    :off_rota => <span class="badge">"Off the rota"</span>
    :left => <span class="badge">"Left"</span>
  }
}
