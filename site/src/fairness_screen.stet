// The lead's view of how evenly the reviews have fallen.
import extra/data_table
import widgets/tabs
import ../../share/spans { Span }
import ../../src/fairness { Reviewer }
import ./layout { Shell }
import ./share_chart { ShareChart }
import ./trend_charts { TrendCharts }
import ./wording

view FairnessScreen(edit span: Span = :all_time) at "/fairness" in Shell {
  live report = await Server.fairness.report(@span)

  <title>"Fairness"</title>
  <hgroup>
    <h1>"Fairness"</h1>
    <p>"Each person's share against the work that they took or were excused, in points."</p>
  </hgroup>
  <tabs.Tabs
    id="spans"
    aria-label="Period"
    items={Span.all}
    selected={@span}
    on.select={@span = value}
  >
    view label(choice) { "{choice.label}" }
  </tabs.Tabs>
  <tabs.Panel id="spans" class="stack roomy">
    if @report.reviewers.is_empty() {
      <p class="empty">"Nobody is on the rota yet. "<a href="/people">"Invite your team"</a></p>
    } else {
      <div class="stack">
        <div class="row">
          <h2>{wording.days(@report.period, @report.period.last)}</h2>
          <span class="key end"><i class="fill-share"></i>"Fair share"</span>
          <span class="key"><i class="fill-taken"></i>"Work taken"</span>
          <span class="key"><i class="fill-excused"></i>"Excused at leave"</span>
        </div>
        <ShareChart reviewers={@report.reviewers}/>
      </div>
      <div class="stack">
        <div class="row">
          <h2>"How it built up"</h2>
          <span class="key end"><i class="fill-share"></i>"Fair share"</span>
          <span class="key"><i class="fill-taken"></i>"Taken plus excused"</span>
          <span class="key"><i class="fill-excused"></i>"The part excused"</span>
          <span class="key"><i class="fill-away"></i>"Away"</span>
        </div>
        <TrendCharts report={@report}/>
      </div>
      <div class="stack">
        <h2>"In figures"</h2>
        <FigureTable reviewers={@report.reviewers}/>
      </div>
    }
  </tabs.Panel>
}

view FigureTable(reviewers: List<Reviewer>) {
  live columns = [
    data_table.column("name", "Name"),
    data_table.column("share", "Fair share"),
    data_table.column("taken", "Work taken"),
    data_table.column("excused", "Excused"),
    data_table.column("open", "Open"),
    data_table.column("finished", "Finished"),
    data_table.column("handed_back", "Handed back"),
    data_table.column("paused_days", "Paused days"),
    data_table.column("standing", "All-time standing"),
  ]
  live table = data_table.table(reviewers, it => it.id, @columns, default_sort: "-standing")

  <data_table.Table table={@table} label="Figures">
    view cell(reviewer, field) {
      match field {
        "share" => "{reviewer.share.to_fixed(1)}"
        "taken" => "{wording.points(reviewer.taken)}"
        "excused" => "{wording.points(reviewer.excused)}"
        "standing" => "{wording.standing(reviewer.standing)}"
        else => "{@table.cell_text(reviewer, field)}"
      }
    }
  </data_table.Table>
  if reviewers.size > 25 { <data_table.Footer table={@table}/> }
}
