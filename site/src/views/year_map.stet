// The map of the open year.
import extra/zoomable { Zoomable }
import ../desk
import ../map/fields { Field, Paths, Trespasses }
import ../map/frame
import ../map/scenery { Backdrop, Covers }
import ../plots
import ../rules/exchange
import ../rules/land { PlotId }
import ../rules/review
import ./exchanges
import ./plot_menu

// The map is kept short to leave room for the board, unless that would make its names too small.
const plots_in_a_short_map = 40

// While an exchange is pointed at, the map shows the plan as that would leave it.
live shown = exchange.outcome(desk.village, exchanges.previewed) else desk.village
live concerns = review.concerns(@shown, desk.year)
live is_previewing = not exchanges.previewed.is_empty()

fn is_exposed(id: PlotId) -> Bool {
  @concerns.any(concern => concern is :exposed(stretch) and stretch.plots.has(id))
}

pub view YearMap() {
  live box = frame.around(desk.village.plots.values().map(plot => plot.spot))

  // An exchange that's taken off the screen never hears the pointer leave it.
  task forget_preview {
    restart on desk.village, desk.year

    exchanges.end_preview()
  }

  <figure
    class="map"
    class.large={desk.village.plots.size > plots_in_a_short_map}
    class.previewing={@is_previewing}
  >
    if @is_previewing { <p class="preview-note">"If this is agreed"</p> }
    <Zoomable label="Map of the fields" most={6.0}>
      <svg viewBox="{@box.left} {@box.top} {@box.width} {@box.height}">
        <Covers/>
        <Backdrop frame={@box}/>
        <Paths village={@shown}/>
        for id, _ in desk.village.plots key id { <FieldButton plot={id}/> }
        <Trespasses village={@shown} concerns={@concerns}/>
      </svg>
    </Zoomable>
    <figcaption>
      <span class="key" data-use="sown">"Sown"</span>
      <span class="key" data-use="resting">"Resting"</span>
      <span class="key" data-use="grazed">"Grazed"</span>
      <span class="key bare">"Bare after a harvest"</span>
      <span class="hint">"Click a field to change its use, or drag its card below."</span>
    </figcaption>
  </figure>
}

view FieldButton(plot: PlotId) {
  fn open_menu() { plot_menu.open(plot, desk.year, "#field-{Int(plot)} .owner") }

  <Field
    village={@shown}
    plot_id={plot}
    year={desk.year}
    is_exposed={is_exposed(plot)}
    id="field-{Int(plot)}"
    class.changed={exchanges.previewed.any(change => change.plot == plot)}
    role="button"
    tabindex="0"
    aria-haspopup="menu"
    aria-label={plots.in_year(@shown, plot, desk.year).summary()}
    on.click={open_menu()}
    on.keydown.enter.prevent={open_menu()}
    on.keydown.space.prevent={open_menu()}
  />
}
