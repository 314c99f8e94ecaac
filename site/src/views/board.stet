// The open year's three columns, among which plots are dragged.
import icons { Icon }
import locale
import extra/sortable
import ../desk
import ../plots { PlotYear }
import ../rules/land { PlotId, Use }
import ../words
import ./plot_menu

fn cards_in(use: Use) -> List<PlotYear> {
  var cards =
    desk.village.plots_in(desk.year, use).map(id => plots.in_year(desk.village, id, desk.year))
  locale.sort_by(edit cards, card => card.name)
  cards
}

// The columns are in order of name, so a move within one changes nothing, and keeps any loan.
fn drop(move: sortable.Move<PlotId>) {
  if move.to.list == move.from.list { return }
  desk.set_season(move.id, desk.year, Use.all[move.to.list].season())
}

pub view Board() {
  live columns = Use.all.map(use => cards_in(use))
  live board = sortable.board(
    @columns,
    card => card.id,
    card => card.name,
    flow: :across,
    on.move: drop(value),
  )

  <div class="board">
    for index, use in Use.all key use {
      <section class="column" data-use={use.name}>
        <h2>
          {use.label} " "
          <small>{words.hectares(desk.village.area_in(desk.year, use))}</small>
        </h2>
        <sortable.Column board={@board} index={index} label={use.label} class="cards">
          view row(card) { <Card plot={card}/> }
        </sortable.Column>
      </section>
    }
  </div>
}

view Card(plot: PlotYear) {
  <div class="plot-card" class.too-soon={plot.is_too_soon} class.ready={plot.is_ready()}>
    <strong>{plot.name}</strong>
    <span class="who">"{plot.owner} · " <span class="area">{words.hectares(plot.area)}</span></span>
    if plot.borrower is some(borrower) { <span class="loan">"Lent to {borrower}"</span> }
    for at, lent in plot.parts_in_words() key at { <span class="loan">{lent}</span> }
    <span class="readiness">{plot.readiness()}</span>
    <button
      class="ghost icon more"
      id="card-{Int(plot.id)}"
      aria-label="Change {plot.name}"
      aria-haspopup="menu"
      on.click={plot_menu.open(plot.id, desk.year, "#card-{Int(plot.id)}")}
    >
      <Icon name={icons.ellipsis}/>
    </button>
  </div>
}
