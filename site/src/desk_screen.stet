// The first screen has what this person has to review, and the form to ask for a review.
import widgets/relative_time { RelativeTime }
import ../../share/delays { max_delayed }
import ../../src/card { Card }
import ../../src/desk { Desk }
import ./change_actions { ChangeActions }
import ./change_parts { DayOffNote, SizeBadge }
import ./desk_notices { DeskNotices, PauseButton }
import ./entry_form { EntryForm }
import ./layout { Shell }
import ./wording

view DeskScreen() at "/" in Shell {
  live mine = await Server.desk.mine()
  live count = @mine.to_review.size

  <title>
    {if @count == 0 { "My desk" } else { "({@count}) My desk" }}
  </title>
  <header>
    <h1>"My desk"</h1>
    <PauseButton mine={@mine}/>
    <button class="to-form" on.click={Window.focus("new-title")}>"Ask for a review"</button>
  </header>
  <div class="with-aside">
    <div class="stack roomy">
      <DeskNotices mine={@mine}/>
      <Figures mine={@mine}/>
      <div id="to-review" class="stack">
        <h2>"Yours to review"</h2>
        <ChangeList cards={@mine.to_review} is_own={false} empty="You have nothing to review."/>
      </div>
      <div id="authored" class="stack">
        <h2>"Your open changes"</h2>
        <ChangeList
          cards={@mine.authored}
          is_own={true}
          empty="You aren't waiting for any reviews."
        />
      </div>
    </div>
    <EntryForm/>
  </div>
}

view Figures(mine: Desk) {
  <dl class="stats">
    <div>
      <dt>"Your fair share"</dt><dd>{wording.points(mine.share)}</dd><dd>"points gathered"</dd>
    </div>
    <div>
      <dt>"Work you took"</dt><dd>{wording.points(mine.taken)}</dd><dd>"open or finished"</dd>
    </div>
    <div>
      <dt>"Work excused"</dt><dd>{wording.points(mine.excused)}</dd><dd>"moved on at leave"</dd>
    </div>
    <div>
      <dt>"Your standing"</dt>
      <dd>{wording.standing(mine.standing)}</dd>
      <dd>"against your share"</dd>
    </div>
  </dl>
}

view ChangeList(cards: [Card], is_own: Bool, empty: Str) {
  if cards.is_empty() {
    <p class="empty">{empty}</p>
  } else {
    <ul class="list">
      for card in cards key card.summary.id { <ChangeRow card={card} is_own={is_own}/> }
    </ul>
  }
}

view ChangeRow(card: Card, is_own: Bool) {
  change = card.summary

  <li class="change" tabindex="-1">
    <SizeBadge size={change.size}/>
    <div class="about">
      <a class="title" href="/changes/{change.id}">{change.title}</a>
      <small>
        "#{change.id} · "
        if not is_own {
          "by {change.author}"
        } else if change.reviewer is some(reviewer) {
          "with {reviewer}"
        } else if card.waits_for_room {
          <span class="warning">
            "waiting, since everyone who could take it holds {max_delayed} delayed changes"
          </span>
        } else {
          <span class="warning">"waiting until someone can take it"</span>
        }
        " · "
        <RelativeTime at={change.entered_at} is_past={true}/>
      </small>
      // A reviewer is told of their own day off at the top of their desk.
      if is_own and card.day_off is some(it) {
        <small class="day-off"><DayOffNote change={change} day_off={it}/></small>
      }
    </div>
    <ChangeActions card={card}/>
  </li>
}
