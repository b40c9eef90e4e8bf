// The pieces that show a change, on whichever screen it appears.
import icons { Icon }
import ../../share/sizes { ChangeSize }
import ../../src/summary { Summary }

pub view SizeBadge(size: ChangeSize) {
  <span class="badge size size-{size.name}">{size.label}</span>
}

pub view CodeLink(change: Summary) {
  if change.link is some(link) and safe_href(link) is some(href) {
    <a
      class="button ghost"
      href={href}
      target="_blank"
      rel="noreferrer"
      aria-label="Open the code of {change.title}"
    >
      <Icon name={icons.external_link}/>"Code"
    </a>
  }
}
