// The screen where the secretary enters the village.
import ./agreement { Agreement }
import ./households { Households }
import ./plot_list { PlotList }
import ./span { Span }

pub view Register() {
  <div class="register">
    <div class="stack">
      <Households/>
      <Agreement/>
      <Span/>
    </div>
    <div class="stack"><PlotList/></div>
  </div>
}
