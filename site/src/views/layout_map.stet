// A map on which the fields are dragged to where they lie on the ground.
import page
import extra/sortable/dragging
import ../desk
import ../map/fields { Field, Paths }
import ../map/frame
import ../map/placing
import ../map/scenery { Backdrop, Covers }
import ../rules/land { PlotId, Spot }
import ../rules/village { Village }

const key_step = 15

fn move(plot: PlotId, spot: Spot) { desk.change(it => it.move_plot(plot, spot)) }

fn nudge(plot: PlotId, event: KeyEvent) {
  (across, down) = match event.key {
    "ArrowLeft" => (-1, 0)
    "ArrowRight" => (1, 0)
    "ArrowUp" => (0, -1)
    "ArrowDown" => (0, 1)
    else => return
  }

  event.prevent_default()
  from = copy desk.village.plot(plot).spot
  move(plot, placing.spot_at(from.x + key_step * across, from.y + key_step * down))
}

fn with_held(held: (PlotId, Spot)?) -> Village {
  var village = copy desk.village

  // Another tab may have removed the plot in the middle of the drag.
  if held is some((plot, spot)) {
    village.move_plot(plot, spot) catch _ {}
  }

  village
}

pub view LayoutMap() {
  // The field that's being dragged is only saved when it's dropped.
  var held: (PlotId, Spot)? = none
  var lifted: PlotId? = none
  live shown = with_held(@held)
  live box = frame.around(desk.village.plots.values().map(plot => plot.spot))
  live drag = dragging.drag<PlotId>(
    on.lift: @lifted = value,
    on.follow: follow(),
    on.drop: put_down(),
    on.cancel: @held = none,
  )

  fn follow() {
    plot = @lifted else return
    screen = page.rect("#layout") else return
    across = (@drag.pointer.x - screen.x) / screen.width
    down = (@drag.pointer.y - screen.y) / screen.height
    @held = (plot, @box.spot_at(across, down))
  }

  fn let_go() {
    @drag.stop()
    @held = none
  }

  fn put_down() {
    (plot, spot) = @held.take() else return
    move(plot, spot)
  }

  <figure class="map layout">
    <svg
      id="layout"
      viewBox="{@box.left} {@box.top} {@box.width} {@box.height}"
      on.keydown.escape={let_go()}
      on.touchmove={if @drag.is_lifted { event.prevent_default() }}
    >
      <Covers/>
      <Backdrop frame={@box}/>
      <Paths village={@shown}/>
      for plot, it in @shown.plots key plot {
        <Field
          village={@shown}
          plot_id={plot}
          year={desk.year}
          role="button"
          tabindex="0"
          aria-label="Move {it.name} with the arrow keys"
          on.pointerdown={@drag.begin(plot, event.handle)}
          on.keydown={nudge(plot, event)}
        />
      }
    </svg>
    <figcaption>
      "Drag each field to where it lies. That only changes the picture: neighbors are set in a plot's form, and share a wall or a dotted path here."
    </figcaption>
  </figure>
}
