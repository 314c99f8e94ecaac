// The dialog that drafts a whole plan, and shows it before anything is changed.
import icons { Icon }
import widgets/dialog
import ../as_seen
import ../desk
import ../notices
import ../proposals
import ../rules/exchange { Change }
import ../rules/review { Review }
import ../rules/village { Village }
import ../search/draft { Draft }

// The page is drawn this often while a draft is being made.
const slice = 40ms

fn count_concerns(reviews: [Review]) -> Int { reviews.sum(it => it.concerns.size) }

pub view DraftButton() {
  var is_open = false

  <button
    class="primary small"
    disabled={count_concerns(desk.reviews) == 0}
    on.click={@is_open = true}
  >
    <Icon name={icons.sparkles}/>"Draft all years"
  </button>
  if @is_open { <DraftDialog on.close={@is_open = false}/> }
}

view DraftDialog(on.close) {
  var opened = desk.village
  var finished: Draft? = none
  var concerns_left = 0

  task work {
    restart on desk.village

    @finished = none
    var working = Draft(desk.village), paused_at = Clock.monotonic()
    while working.advance() {
      if Clock.monotonic() - paused_at < slice { continue }
      @concerns_left = working.concerns_left()
      await sleep(1ms)
      paused_at = Clock.monotonic()
    }

    @finished = working
  }

  <dialog.Dialog class="draft" aria-label="A draft for the assembly" on.close={on.close()}>
    <h2>"A draft for the assembly"</h2>
    if @finished is some(done) {
      <Outcome opened={@opened} done={done} on.close={on.close()}/>
    } else {
      <p role="status" aria-busy="true">
        "Trying exchanges, with {@concerns_left.with_noun("concern", "concerns")} left…"
      </p>
      <footer><button on.click={on.close()}>"Stop"</button></footer>
    }
  </dialog.Dialog>
}

view Outcome(opened: Village, done: Draft, on.close) {
  live changes = done.changes()
  live reviews = done.reviews()
  live before = count_concerns(review.review_plan(done.plan.original))

  if @changes.is_empty() {
    <p>
      "No exchange was found that improves this plan. What's left may need more land, or a change to the rules or the shares."
    </p>
    <footer><button on.click={on.close()}>"Close"</button></footer>
  } else {
    <p class="summary">
      "With {@changes.size.with_noun("change", "changes")}, the plan goes from {@before.with_noun("concern", "concerns")} to {count_concerns(@reviews)}."
    </p>
    <p class="muted">"It sows only rested land, and takes from no household's share."</p>
    <ol class="draft-years" tabindex="0" aria-label="Changes by year">
      for it in @reviews key it.year {
        <DraftYear done={done} changes={@changes} year_review={it}/>
      }
    </ol>
    <footer>
      <button on.click={on.close()}>"Keep my plan"</button>
      <button class="primary" on.click={if as_seen.agree(opened, @changes) { on.close() }}>
        "Use this draft"
      </button>
    </footer>
  }
}

view DraftYear(done: Draft, changes: [Change], year_review: Review) {
  own = changes.filter(change => change.year == year_review.year)

  if own.is_empty() and year_review.concerns.is_empty() { return }
  <li>
    <b>"{done.plan.original.calendar(year_review.year)}"</b>
    <ul>
      for change in own key change.plot {
        <li class="step">{proposals.step(done.plan.original, change, false)}</li>
      }
      for concern in year_review.concerns key concern.subject() {
        <li class="left">"Still to settle: {notices.headline(done.plan.original, concern)}"</li>
      }
    </ul>
  </li>
}
