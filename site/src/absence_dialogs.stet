// The lead's forms for the team's calendar.
import editing { Draft }
import text_search
import widgets/combobox
import widgets/dialog
import ../../src/absences { Details, ZoneChoice }
import ../../src/whereabouts { Colleague, ListedAbsence }
import ./layout { DialogButtons, Field }

pub view NewAbsenceDialog(colleagues: [Colleague], on.close) {
  var draft = Draft<Details>.blank()

  <dialog.Dialog aria-label="New absence" on.close={on.close()}>
    <form
      edits={edit @draft}
      key={1}
      on.submit={
        _ = await Server.absences.record(form)
        on.close()
      }
    >
      <h2>"New absence"</h2>
      <label>
        "Who is away?"
        <select name="person_id" required>
          <option value="">"Choose someone"</option>
          for colleague in colleagues { <option value={colleague.id}>{colleague.name}</option> }
        </select>
      </label>
      <AbsenceFields details={edit @draft}/>
      <DialogButtons label="Save" on.cancel={on.close()}/>
    </form>
  </dialog.Dialog>
}

pub view EditAbsenceDialog(listed: ListedAbsence, on.close) {
  var draft = Draft.of(listed.absence.details)

  <dialog.Dialog aria-label="Edit an absence" on.close={on.close()}>
    <form
      edits={edit @draft}
      key={listed.absence.id}
      on.submit={
        await Server.absences.update(listed.absence.person_id, listed.absence.id, form)
        on.close()
      }
    >
      <h2>"{listed.name}'s absence"</h2>
      <AbsenceFields details={edit @draft}/>
      <DialogButtons label="Save" on.cancel={on.close()}/>
    </form>
  </dialog.Dialog>
}

view AbsenceFields(edit details: Draft<Details>) {
  <div class="pair">
    <Field label="First day away" type="date" value={edit @details.first} required/>
    <Field label="Last day away" type="date" value={edit @details.last} required/>
  </div>
  <Field
    label="Note (optional)"
    placeholder="Only they and the leads can read this."
    value={edit @details.note}
    data-never-store=""
  />
  <p class="muted">
    "Their open reviews are dealt to others when it begins, and they're excused any from before its first day. If it has begun or is over, the share and the open reviews that they got on those days are passed on."
  </p>
}

pub view ZoneDialog(zone: Str, on.close) {
  var draft = Draft.of(ZoneChoice { zone })
  var search = ""
  live zones = Server.absences.zones()
  live matches = @zones.map(all => matching_zones(all, @search))

  <dialog.Dialog aria-label="The team's time zone" on.close={on.close()}>
    <form
      edits={edit @draft}
      key={1}
      on.submit={
        await Server.absences.set_zone(form)
        on.close()
      }
    >
      <h2>"The team's time zone"</h2>
      <p class="muted">"Absences begin and end at midnight there. Type a city to find it."</p>
      <combobox.SelectField
        value={edit @draft.zone}
        aria-label="Time zone"
        options={@matches}
        saved={zone_option(zone)}
        on.search={@search = value}
        required
      />
      <DialogButtons label="Save" on.cancel={on.close()}/>
    </form>
  </dialog.Dialog>
}

fn zone_option(name: Str) -> combobox.Option {
  combobox.Option { value: name, label: name.replace("_", " ") }
}

fn matching_zones(names: [Text], search: Str) -> List<combobox.Option> {
  var found =
    names.map(name => zone_option(name)).filter(it => text_search.contains(it.label, search))
  found.truncate(50)
  found
}
