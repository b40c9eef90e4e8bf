// Four weeks at a glance, with a row for each person, their days off, any pause today, and a bar
// for each absence.
import avatar { Avatar }
import icons { Icon }
import locale
import time { Date }
import ../../share/period { Period }
import ../../src/whereabouts { Colleague }
import ./wording

pub view AbsenceTimeline(colleagues: [Colleague], today: Date) {
  var weeks_ahead = 0
  live first = today.monday().plus_days(7 * @weeks_ahead) else today
  live shown = Period { first: @first, last: @first.plus_days(27) else @first }

  <div class="row">
    <h2 id="weeks">{wording.days(@shown, today)}</h2>
    <div class="row actions">
      <button class="ghost icon" aria-label="Earlier" on.click={@weeks_ahead -= 2}>
        <Icon name={icons.chevron_left}/>
      </button>
      <button class="ghost" on.click={@weeks_ahead = 0}>"Today"</button>
      <button class="ghost icon" aria-label="Later" on.click={@weeks_ahead += 2}>
        <Icon name={icons.chevron_right}/>
      </button>
    </div>
  </div>
  <div class="timeline" role="group" aria-labelledby="weeks" tabindex="0">
    <span class="who"></span>
    <div class="days" aria-hidden="true">
      for day in @shown.days() key day {
        <span class="date" class.today={day == today}>
          <small>{locale.date(day, :short_weekday).first_bytes(2)}</small>
          "{day.day}"
        </span>
      }
    </div>
    for colleague in colleagues {
      <Lane colleague={colleague} shown={@shown} today={today}/>
    }
  </div>
  <div class="row">
    <span class="key"><i class="fill-leave"></i>"Away"</span>
    <span class="key"><i class="fill-day-off"></i>"Day off"</span>
    <span class="key"><i class="fill-paused"></i>"Paused today"</span>
  </div>
}

view Lane(colleague: Colleague, shown: Period, today: Date) {
  <span class="person who">
    <Avatar name={colleague.name} class="wide-only"/><span>{colleague.name}</span>
  </span>
  <div class="days lane">
    for day in shown.days() key day {
      <span class.weekend={day.weekday() >= 6} class.today={day == today}>
        if not colleague.week.covers(day) {
          <DayMark kind="day-off" label="{colleague.name}: day off on {wording.day(day, today)}"/>
        }
        if day == today and colleague.is_paused {
          <DayMark kind="paused" label="{colleague.name}: paused today"/>
        }
      </span>
    }
    for period in colleague.periods key period.first {
      visible = period.within(shown) else continue
      label = "{colleague.name}: {wording.days(period, today)}"
      <span
        class="absence-bar"
        role="img"
        aria-label={label}
        data-tip={label}
        style.grid-column-start="{time.days_between(shown.first, visible.first) + 1}"
        style.grid-column-end="{time.days_between(shown.first, visible.last) + 2}"
      ></span>
    }
  </div>
}

view DayMark(kind: Literal, label: Str) {
  <span class="day-mark fill-{kind}" role="img" aria-label={label} data-tip={label}></span>
}
