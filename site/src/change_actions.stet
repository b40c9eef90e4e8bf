// The buttons that act on a change. The server says which of them this person may press.
import calls
import icons { Icon }
import widgets/dialog
import widgets/toasts
import ../../src/card { Card }
import ../../src/reviews
import ../../src/story { RuledOut }
import ../../src/summary { Summary }
import ./change_parts { CodeLink }
import ./layout { DialogButtons }

pub view ChangeActions(card: Card) {
  change = card.summary

  <div class="row actions">
    <CodeLink change={change}/>
    if change.allowed.has(:withdraw) { <WithdrawButton change={change}/> }
    if change.whom_to_ask is some(people) {
      <small class="muted withdrawal-hint">"To withdraw it, ask {people}."</small>
    }
    if change.allowed.has(:hand_back) { <HandBackButton card={card}/> }
    if change.allowed.has(:finish) {
      <button aria-label="Finish {change.title}" on.click={await finish(change.id)}>
        <Icon name={icons.check}/>"Finish"
      </button>
    }
  </div>
}

fn finish(id: Int) {
  await Server.reviews.finish(id)
  toasts.show("You've finished #{id}.", kind: :success)
}

pub fn announce(dealt: reviews.Dealt) {
  if dealt.reviewer is some(name) {
    toasts.show("#{dealt.id} goes to {name}.", kind: :success)
  } else {
    toasts.show(
      "Nobody can take #{dealt.id} yet. It will be dealt when someone can.",
      kind: :warning,
    )
  }
}

pub view AskAgainButton(change_id: Int, person: RuledOut) {
  <button aria-label="Ask again: {person.name}" on.click={await ask_again(change_id, person)}>
    "Ask again"
  </button>
}

fn ask_again(id: Int, person: RuledOut) {
  dealt = await Server.reviews.ask_again(id, person.id)
  if dealt.reviewer is not none { return announce(dealt) }
  toasts.show(
    "#{id} is still waiting, since {person.name} can't take it just now. It will be dealt as soon as anyone can.",
    kind: :warning,
  )
}

view WithdrawButton(change: Summary) {
  <button
    class="ghost"
    aria-label="Withdraw {change.title}"
    on.click={
      question = "Withdraw “{change.title}”?"
      detail = "It stays in the history, but stops counting toward anyone's share or work."
      if await dialog.confirm(question, detail: detail, accept: "Withdraw", is_destructive: true) {
        await Server.reviews.withdraw(change.id)
      }
    }
  >
    "Withdraw"
  </button>
}

view HandBackButton(card: Card) {
  live change = card.summary
  live decision = calls.deciding_on(card.summary.ticket)
  var is_asking = false

  // The box stays while the dialog is open, so a pause that's asked for is refused and not dropped.
  var has_pause_box = false

  <button
    class="ghost"
    aria-label="Hand back {@change.title}"
    on.click={
      @is_asking = true
      @has_pause_box = card.offers_pause
    }
  >
    <Icon name={icons.undo_2}/>"Hand back"
  </button>
  if @is_asking {
    <dialog.Dialog aria-label="Hand back a review" on.close={@is_asking = false}>
      <form
        on.submit={
          announce(await Server.reviews.hand_back(@decision.seen, form))
          @is_asking = false
        }
      >
        <h2>"Hand back “{@change.title}”"</h2>
        <p class="muted">
          "It goes to the next in line, and stops counting as {@change.reviewer else ""}'s work."
        </p>
        if card.excuses_hand_back {
          <p class="alert">
            "{@change.reviewer else ""} is winding down before leave, so this review will be excused. Handing it back leaves nothing to make up."
          </p>
        }
        <label>
          "Reason"
          <textarea
            name="reason"
            required
            autofocus
            placeholder="The whole team can read this."
          ></textarea>
        </label>
        if @has_pause_box {
          <label>
            <input type="checkbox" name="should_pause"/>"Pause me for the rest of today"
          </label>
        }
        <DialogButtons label="Hand it back" on.cancel={@is_asking = false}/>
      </form>
    </dialog.Dialog>
  }
}
