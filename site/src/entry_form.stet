// The form in which an author asks for a review.
import ../../share/sizes { ChangeSize }
import ../../src/reviews
import ./change_actions { announce }
import ./layout { Field }

pub view EntryForm() {
  <form
    class="card"
    on.submit={
      // allow(unchecked-edit): This only adds a change, and its radio buttons hold nothing saved.
      announce(await Server.reviews.enter(form))
      form.reset()
    }
  >
    <h2>"Ask for a review"</h2>
    <Field label="What's the change?" id="new-title" name="title" required autocomplete="off"/>
    <Field
      label="Link (optional)"
      name="link"
      type="url"
      placeholder="https://"
      autocomplete="off"
    />
    <fieldset name="size">
      <legend>"Size"</legend>
      <div class="sizes">
        for size in ChangeSize.all { <SizeChoice size={size}/> }
      </div>
    </fieldset>
    <button class="primary">"Find a reviewer"</button>
    <small class="muted">"It goes to whoever is here and furthest below their fair share."</small>
  </form>
}

view SizeChoice(size: ChangeSize) {
  <label class="size-choice">
    <input type="radio" name="size" value={size.name} aria-label={size.label} required/>
    <strong>{size.label}</strong>
    <span class="muted">{size.hint}</span>
    <span class="badge size-{size.name} end">{size.points.with_noun("point", "points")}</span>
  </label>
}
