// The exchanges that are offered under a concern, and the one that the map is previewing.
import ../as_seen
import ../desk
import ../proposals { Proposal }
import ../rules/exchange { Change }
import ../rules/review { Concern }
import ../search/suggest
import ../search/trial { Trial }

const most_offered = 2

live plan = Trial(desk.village)

pub var previewed = List<Change>()

pub fn end_preview() { @previewed = [] }

pub view Exchanges(concern: Concern) {
  live offered = suggest.exchanges(@plan, desk.year, concern, most_offered)
    .map(changes => proposals.describe(@plan, desk.year, concern, changes))

  <div class="exchanges">
    if @offered.is_empty() {
      <p class="no-exchange">{advice(concern)}</p>
    } else {
      <h4>
        if @offered.size == 1 { "An exchange to discuss" } else { "Exchanges to discuss" }
      </h4>
    }
    for proposal in @offered key proposal.changes { <Offer proposal={proposal}/> }
  </div>
}

fn advice(concern: Concern) -> Text {
  match concern {
    :exposed(_) => "No exchange was found. A windbreak may be the thing to discuss."
    :short(_) =>
      "No exchange was found on rested land. Sharing a harvest may be the thing to discuss."
    :too_soon(_) | :trespass(_) | :little_pasture(_) =>
      "No exchange was found that leaves the plan better."
  }
}

view Offer(proposal: Proposal) {
  <div
    class="offer"
    on.pointerenter={@previewed = proposal.changes}
    on.pointerleave={end_preview()}
    on.focusin={@previewed = proposal.changes}
    on.focusout={end_preview()}
  >
    <div>
      <ul class="steps">
        for at, step in proposal.steps key at { <li>{step}</li> }
      </ul>
      <p class="benefit">{proposal.benefit}</p>
      for at, drawback in proposal.drawbacks key at { <p class="drawback">{drawback}</p> }
    </div>
    // The second half of a double click would agree to whichever exchange had moved up.
    <button
      class="small"
      aria-label="Agree: {proposal.steps.join("; ")}"
      on.click={if event.click_count < 2 { as_seen.agree(desk.village, proposal.changes) }}
    >
      "Agree"
    </button>
  </div>
}
