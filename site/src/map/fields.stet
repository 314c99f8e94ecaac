// Draws a village's fields as they are in one year, with marks where there's a concern.
import ../plots
import ../rules/land { PlotId, Year }
import ../rules/review { Concern }
import ../rules/village { Village }
import ../words
import ./scenery { Gust, Llama }
import ./shapes { Point }

// Neighbors that don't touch on the map are joined by a dotted path.
pub view Paths(village: Village) {
  for border in village.borders key border {
    (one, other) = (village.plot(border.one).spot, village.plot(border.other).spot)
    <line class="path" x1={one.x} y1={one.y} x2={other.x} y2={other.y}/>
  }
}

pub view Field(village: Village, plot_id: PlotId, year: Year, is_exposed: Bool = false, ...g) {
  plot = plots.in_year(village, plot_id, year)
  center = shapes.point(village.plot(plot_id).spot)

  <g
    class="field"
    data-use={plot.use.name}
    class.bare={plot.is_bare}
    class.alarm={plot.is_too_soon or is_exposed}
    ...
  >
    <path class="soil" d={shapes.path(shapes.outline(village, plot_id))}/>
    if plot.use == :grazed {
      <Llama x={center.x - 17.0} y={center.y - 16.0} faces_left={false}/>
      <Llama x={center.x + 22.0} y={center.y - 13.0} faces_left={true}/>
    }
    if is_exposed {
      <Gust x={center.x} y={center.y + if plot.use == :grazed { 42.0 } else { -30.0 }}/>
    }
    <text class="name" x={center.x} y={center.y + 5.0}>{words.shorten(plot.name, 13)}</text>
    <text class="owner" x={center.x} y={center.y + 22.0}>
      if plot.borrower is some(borrower) {
        "for {words.shorten(borrower, 13)}"
      } else {
        {words.shorten(plot.owner, 16)}
      }
    </text>
    if plot.is_too_soon { <Alarm at={Point { x: center.x, y: center.y - 28.0 }}/> }
  </g>
}

pub view Trespasses(village: Village, concerns: [Concern]) {
  for concern in concerns key concern.subject() {
    :trespass(trespass) = concern else continue
    grazed = shapes.point(village.plot(trespass.grazed).spot)
    sown = shapes.point(village.plot(trespass.sown).spot)
    (from, to) = (grazed.toward(sown, 0.33), grazed.toward(sown, 0.67))
    <g class="trespass">
      <line x1={from.x} y1={from.y} x2={to.x} y2={to.y}/>
      <Alarm at={grazed.toward(sown, 0.5)}/>
    </g>
  }
}

view Alarm(at: Point) {
  <g class="mark" transform="translate({at.x} {at.y})">
    <circle r="12"/>
    <path d="M0-6v7M0 6v.1"/>
  </g>
}
