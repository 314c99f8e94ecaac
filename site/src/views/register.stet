// The screen where the secretary enters the village.
import ../desk
import ./agreement { Agreement }
import ./households { Households }
import ./layout_map { LayoutMap }
import ./plot_list { PlotList }
import ./span { Span }

pub view Register() {
  <div class="register">
    <div class="stack">
      <Households/>
      <Agreement/>
      <Span/>
    </div>
    <div class="stack">
      if not desk.village.plots.is_empty() { <LayoutMap/> }
      <PlotList/>
    </div>
  </div>
}
