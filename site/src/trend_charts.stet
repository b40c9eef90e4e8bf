// A small chart for each person, of how their share and their work have grown. The share runs flat
// through an absence. The line for work includes what was excused, so that the gap between the two
// lines is the one that dealing goes by.
import time { Date }
import ../../share/period { Period }
import ../../src/fairness { Report, Reviewer }
import ./share_chart { top_of_scale }
import ./wording

pub view TrendCharts(report: Report) {
  live top = top_of_scale(report.reviewers)

  <div class="trends">
    for reviewer in report.reviewers {
      <Trend reviewer={reviewer} period={report.period} top={@top}/>
    }
  </div>
}

view Trend(reviewer: Reviewer, period: Period, top: F64) {
  live work = List.filled_by(
    reviewer.taken_trend.size,
    i => reviewer.taken_trend[i] + reviewer.excused_trend[i],
  )

  <figure>
    <figcaption>{reviewer.name}</figcaption>
    <svg
      viewBox="0 0 100 100"
      preserveAspectRatio="none"
      role="img"
      aria-label="{reviewer.name}'s share and work over time"
    >
      for absence in reviewer.absences key absence.first {
        <rect
          x="{offset(absence.first, period)}"
          width="{percent(absence.day_count(), period.day_count())}"
          height="100"
        />
      }
      if reviewer.excused > 0.0 {
        outline = plot(@work, top) + plot(reviewer.taken_trend, top).reversed()
        <polygon class="excused-band" points={outline.join(" ")}/>
      }
      <polyline class="share-line" points={plot(reviewer.share_trend, top).join(" ")}/>
      <polyline class="work-line" points={plot(@work, top).join(" ")}/>
    </svg>
    <small class="row muted">
      <span>{wording.day(period.first, period.last)}</span>
      <span class="end">"Today"</span>
    </small>
  </figure>
}

fn percent(part: Int, whole: Int) -> F64 { 100.0 * F64(part) / F64(whole) }

fn offset(day: Date, period: Period) -> F64 {
  percent(time.days_between(period.first, day), period.day_count())
}

fn plot(totals: [F64], top: F64) -> List<Text> {
  List.filled_by(totals.size, i => {
    (x, y) = (percent(i, totals.size - 1), 100.0 - 100.0 * totals[i] / top)
    "{x.to_fixed(1)},{y.to_fixed(1)}"
  })
}
