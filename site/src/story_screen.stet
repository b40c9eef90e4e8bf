// One change: what has happened to it, and who shared its weight.
import avatar { Avatar }
import locale
import ../../share/delays { max_delayed }
import ../../src/story { Figure, Sharing, Step, Story }
import ./change_actions { AskAgainButton, ChangeActions }
import ./change_parts { DayOffNote, SizeBadge, StatusMark }
import ./layout { Shell }
import ./wording

view StoryScreen(id: Int) at "/changes/{id}" in Shell {
  live told = await Server.story.of_change(id)
  live change = @told.card.summary

  <title>"#{id} {@change.title}"</title>
  <header>
    <hgroup>
      <h1>"{@change.title} "<span class="muted">"#{id}"</span></h1>
      <p class="row">
        <SizeBadge size={@change.size}/>
        <StatusMark status={@change.status}/>
        if @change.reviewer is some(reviewer) { <span>"Reviewer: {reviewer}"</span> }
      </p>
    </hgroup>
    <ChangeActions card={@told.card}/>
  </header>
  <div class="with-aside">
    <div class="stack">
      if @told.card.waits_for_room {
        <p class="alert warning">
          "Everyone who could take this already holds {max_delayed} delayed changes, which is the limit. Those that are waiting are dealt oldest first, as soon as someone has room."
        </p>
      } else if @change.status is :waiting {
        <p class="alert warning">
          "Everyone else is away, on a day off, paused or off the rota, or has handed this back. It will be dealt as soon as someone can take it."
        </p>
      } else if @told.card.day_off is some(day_off) {
        <p class="alert"><DayOffNote change={@change} day_off={day_off}/></p>
      }
      if not @told.ruled_out.is_empty() { <RuledOutList told={@told}/> }
      <ol class="steps" aria-label="History">
        for i, step in @told.steps key i { <StepItem step={step}/> }
      </ol>
    </div>
    <Shares told={@told}/>
  </div>
}

view RuledOutList(told: Story) {
  <div class="card stack ruled-out">
    <h2>"Ruled out for handing it back"</h2>
    <ul class="list">
      for person in told.ruled_out {
        <li>
          <Avatar name={person.name}/>
          <div>{person.name}</div>
          if told.card.summary.allowed.has(:ask_again) {
            <AskAgainButton change_id={told.card.summary.id} person={person}/>
          }
        </li>
      }
    </ul>
    if told.who_can_ask is some(lead) { <p class="muted">"{lead} can ask them again."</p> }
  </div>
}

view StepItem(step: Step) {
  <li class="step">
    <div class="row">
      <strong>{step.headline}</strong>
      <small class="muted">{locale.date_time(step.at)}</small>
    </div>
    if not step.detail.is_empty() { <p>{step.detail}</p> }
    if step.line.size > 1 { <Line line={step.line}/> }
  </li>
}

view Line(line: [Figure]) {
  <ol class="line" aria-label="Who was in line">
    for i, place in line key i {
      <li class="badge" class.primary={i == 0}>"{place.name}: {wording.standing(place.points)}"</li>
    }
  </ol>
}

view Shares(told: Story) {
  <div class="card stack">
    <h2>"Who shares its {told.card.summary.size.points.with_noun("point", "points")}"</h2>
    if told.sharings.all(it => it.shares.is_empty()) {
      <p class="muted">"Nobody has any share from this change."</p>
    }
    for i, sharing in told.sharings key i { <ShareList sharing={sharing}/> }
  </div>
}

view ShareList(sharing: Sharing) {
  if sharing.covering_for is some(name) { <h3>"Once more, since {name} was excused"</h3> }
  if not sharing.shares.is_empty() {
    <ul class="list shares">
      for i, share in sharing.shares key i {
        <li>
          <Avatar name={share.name}/>
          <div>{share.name}</div>
          <b class="number">{share.points.to_fixed(2)}</b>
        </li>
      }
    </ul>
  }
  if not sharing.later_away.is_empty() {
    <small class="muted">
      "Later recorded as away that day: {locale.list(sharing.later_away)}."
    </small>
  }
}
