// The pieces that show a change, on whichever screen it appears.
import icons { Icon }
import locale
import ../../share/sizes { ChangeSize }
import ../../src/card { DayOff }
import ../../src/change { Status }
import ../../src/summary { Summary }

pub view SizeBadge(size: ChangeSize) {
  <span class="badge size size-{size.name}">{size.label}</span>
}

pub table status_label(status: Status) -> Str {
  :waiting   => "Waiting"
  :in_review => "In review"
  :finished  => "Finished"
  :withdrawn => "Withdrawn"
}

pub view StatusMark(status: Status) {
  <span
    class="status"
    class.warning={status is :waiting}
    class.primary={status is :in_review}
    class.success={status is :finished}
  >
    {status_label(status)}
  </span>
}

pub view DayOffNote(change: Summary, day_off: DayOff) {
  "{change.reviewer else ""} has today off."
  if day_off.next_working_day is some(day) { " Their next working day is {locale.date(day)}." }
  if day_off.moves_on is some(day) {
    " Their leave begins on {locale.date(day)}, and this review moves on then."
  }
}

pub view CodeLink(change: Summary) {
  link = change.link else return

  if safe_href(link) is some(href) {
    <a
      class="button ghost"
      href={href}
      target="_blank"
      rel="noreferrer"
      aria-label="Open the code of {change.title}"
    >
      <Icon name={icons.external_link}/>"Code"
    </a>
  } else {
    <small class="muted plain-link">{link}</small>
  }
}
