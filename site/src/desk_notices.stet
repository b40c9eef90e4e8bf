// What someone is told about whether they're dealt reviews today, and where they pause and resume.
import icons { Icon }
import locale
import ../../src/desk { Desk }
import ../../src/pauses

pub view DeskNotices(mine: Desk) {
  <div class="stack notices">
    if mine.away_through is some(last) {
      <p class="alert warning">
        "You're away through {locale.date(last)}. Until then you gather no share and aren't dealt reviews."
      </p>
    } else if not mine.is_on_rota {
      <p class="alert">"You're off the rota, so you gather no share and aren't dealt reviews."</p>
    } else {
      if mine.is_day_off {
        <p class="alert">
          "Today is your day off, so you gather no share and aren't dealt reviews. You keep those that you hold."
        </p>
      }
      if mine.leave_ahead is some(first) {
        <p class="alert">
          "You're winding down before your leave on {locale.date(first)}. You're only dealt a medium or large change, or share in one, if nobody who isn't winding down can take it."
        </p>
      }
      if not mine.is_day_off and mine.pause_refusal is some(reason) {
        <p class="muted">{reason}</p>
      }
    }
    if mine.is_paused {
      <p class="alert warning">
        "You're paused for the rest of today, so you gather no share and aren't dealt reviews. You keep those that you hold."
      </p>
    }
  </div>
}

pub view PauseButton(mine: Desk) {
  if mine.is_paused {
    <button on.click={await Server.pauses.resume()}><Icon name={icons.play}/>"Resume"</button>
  } else if mine.pause_refusal is none {
    <button
      data-tip="You can pause on two of any seven days. Today counts even if you resume."
      on.click={await Server.pauses.pause()}
    >
      <Icon name={icons.pause}/>"Pause for today"
    </button>
  }
}
