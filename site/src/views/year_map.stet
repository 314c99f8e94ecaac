// The map of the open year.
import extra/zoomable { Zoomable }
import ../desk
import ../map/fields { Field, Paths, Trespasses }
import ../map/frame
import ../map/scenery { Backdrop, Covers }
import ../plots
import ../rules/land { PlotId }

fn is_exposed(id: PlotId) -> Bool {
  desk.concerns.any(concern => concern is :exposed(stretch) and stretch.plots.has(id))
}

pub view YearMap() {
  live box = frame.around(desk.village.plots.values().map(plot => plot.spot))

  <figure class="map">
    <Zoomable label="Map of the fields" most={6.0}>
      <svg viewBox="{@box.left} {@box.top} {@box.width} {@box.height}">
        <Covers/>
        <Backdrop frame={@box}/>
        <Paths village={desk.village}/>
        for id, _ in desk.village.plots key id {
          <Field
            village={desk.village}
            id={id}
            year={desk.year}
            is_exposed={is_exposed(id)}
            role="img"
            aria-label={plots.in_year(desk.village, id, desk.year).summary()}
          />
        }
        <Trespasses village={desk.village} concerns={desk.concerns}/>
      </svg>
    </Zoomable>
    <figcaption>
      <span class="key" data-use="sown">"Sown"</span>
      <span class="key" data-use="resting">"Resting"</span>
      <span class="key" data-use="grazed">"Grazed"</span>
      <span class="key bare">"Bare after a harvest"</span>
      <span class="hint">"Drag a card below to another column."</span>
    </figcaption>
  </figure>
}
