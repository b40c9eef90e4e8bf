// Who is away when. A lead can also record, edit and remove absences here.
import calls
import icons { Icon }
import locale
import time { Date }
import extra/data_table
import widgets/dialog
import ../../src/absences { Details }
import ../../src/account
import ../../src/whereabouts { ListedAbsence }
import ./absence_dialogs { EditAbsenceDialog, NewAbsenceDialog, ZoneDialog }
import ./absence_timeline { AbsenceTimeline }
import ./layout { Shell }

view AbsencesScreen() at "/absences" in Shell {
  live team = await Server.whereabouts.everyone()
  live me = await Server.account.me()
  var is_recording = false
  var is_choosing_zone = false

  <title>"Absences"</title>
  <header>
    <hgroup>
      <h1>"Absences"</h1>
      <p>"Nobody gathers share or is dealt reviews while they're away."</p>
    </hgroup>
    if @me.is_lead {
      <button class="primary" on.click={@is_recording = true}>
        <Icon name={icons.plus}/>"Record an absence"
      </button>
    }
  </header>
  <div class="stack">
    <AbsenceTimeline colleagues={@team.colleagues} today={@team.today}/>
    <p class="muted">
      <span>"Days begin at midnight in {@team.zone.replace("_", " ")}."</span>
      " "
      if @me.is_lead {
        <button class="link" on.click={@is_choosing_zone = true}>"Change time zone"</button>
      } else {
        "Ask your lead to record an absence."
      }
    </p>
  </div>
  <AbsenceTable listed={@team.absences} today={@team.today} is_lead={@me.is_lead}/>
  if @is_recording {
    <NewAbsenceDialog colleagues={@team.colleagues} on.close={@is_recording = false}/>
  }
  if @is_choosing_zone {
    <ZoneDialog zone={@team.zone} on.close={@is_choosing_zone = false}/>
  }
}

view AbsenceTable(listed: List<ListedAbsence>, today: Date, is_lead: Bool) {
  live columns = [
    data_table.column("name", "Who"),
    data_table.column("absence.details.first", "First day"),
    data_table.column("absence.details.last", "Last day"),
    data_table.column("stage", "Status", has_data: false),
    data_table.column("absence.details.note", "Private note", sortable: false, cell_class: "wrap"),
    data_table.actions_column("Actions", width: 96),
  ]
  live table =
    data_table.table(listed, it => it.absence.id, @columns, default_sort: "-absence.details.first")
  var editing_id: Text? = none

  <data_table.Table
    table={@table}
    label="Recorded absences"
    empty="No absences have been recorded."
  >
    view cell(row, field) {
      match field {
        "absence.details.first" => "{locale.date(row.absence.details.first)}"
        "absence.details.last" => "{locale.date(row.absence.details.last)}"
        "stage" => <Stage details={row.absence.details} today={today}/>
        "actions" => if is_lead {
          <RowButtons listed={row} on.edit={@editing_id = row.absence.id}/>
        }
        else => "{@table.cell_text(row, field)}"
      }
    }
  </data_table.Table>
  if listed.size > 25 { <data_table.Footer table={@table}/> }
  if listed.first_where(it => it.absence.id == @editing_id) is some(edited) {
    <EditAbsenceDialog listed={edited} on.close={@editing_id = none}/>
  }
}

view Stage(details: Details, today: Date) {
  if today < details.first {
    <span class="status primary">"Planned"</span>
  } else if today <= details.last {
    <span class="status warning">"Away now"</span>
  } else {
    <span class="status">"Over"</span>
  }
}

view RowButtons(listed: ListedAbsence, on.edit) {
  live decision = calls.deciding_on(listed.absence)

  <button class="ghost icon" aria-label="Edit {listed.name}'s absence" on.click={on.edit()}>
    <Icon name={icons.pencil}/>
  </button>
  <button
    class="ghost icon"
    aria-label="Remove {listed.name}'s absence"
    on.click={
      question = "Remove {listed.name}'s absence?"
      detail = "If they've only come back early, edit its last day instead."
      if await dialog.confirm(question, detail: detail, accept: "Remove", is_destructive: true) {
        await Server.absences.remove(@decision.seen)
      }
    }
  >
    <Icon name={icons.trash}/>
  </button>
}
