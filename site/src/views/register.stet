// The screen where the secretary enters the village.
import ../desk
import ./agreement { Agreement }
import ./households { Households }
import ./keeping { Keeping }
import ./layout_map { LayoutMap }
import ./plot_list { PlotList }
import ./span { Span }

pub view Register() {
  <div class="register">
    <div class="stack">
      <Households/>
      <Agreement/>
      <Span/>
      <Keeping/>
    </div>
    <div class="stack">
      if not desk.village.plots.is_empty() { <LayoutMap/> }
      <PlotList/>
    </div>
  </div>
}
