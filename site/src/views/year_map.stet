// The map of the open year.
import extra/zoomable { Zoomable }
import ../desk
import ../map/fields { Field, Paths, Trespasses }
import ../map/frame
import ../map/scenery { Backdrop, Covers }
import ../plots
import ../rules/land { PlotId }
import ./plot_menu

fn is_exposed(id: PlotId) -> Bool {
  desk.concerns.any(concern => concern is :exposed(stretch) and stretch.plots.has(id))
}

pub view YearMap() {
  live box = frame.around(desk.village.plots.values().map(plot => plot.spot))

  <figure class="map">
    <Zoomable label="Map of the fields" most={6.0}>
      <svg viewBox="{@box.left} {@box.top} {@box.width} {@box.height}">
        <Covers/>
        <Backdrop frame={@box}/>
        <Paths village={desk.village}/>
        for id, _ in desk.village.plots key id { <FieldButton plot={id}/> }
        <Trespasses village={desk.village} concerns={desk.concerns}/>
      </svg>
    </Zoomable>
    <figcaption>
      <span class="key" data-use="sown">"Sown"</span>
      <span class="key" data-use="resting">"Resting"</span>
      <span class="key" data-use="grazed">"Grazed"</span>
      <span class="key bare">"Bare after a harvest"</span>
      <span class="hint">"Click a field to change its use, or drag its card below."</span>
    </figcaption>
  </figure>
}

view FieldButton(plot: PlotId) {
  fn open_menu() { plot_menu.open(plot, desk.year, "#field-{Int(plot)} .owner") }

  <Field
    village={desk.village}
    plot_id={plot}
    year={desk.year}
    is_exposed={is_exposed(plot)}
    id="field-{Int(plot)}"
    role="button"
    tabindex="0"
    aria-haspopup="menu"
    aria-label={plots.in_year(desk.village, plot, desk.year).summary()}
    on.click={open_menu()}
    on.keydown.enter.prevent={open_menu()}
    on.keydown.space.prevent={open_menu()}
  />
}
