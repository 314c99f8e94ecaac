// The screen where the secretary enters the village.
import ./households { Households }
import ./plot_list { PlotList }

pub view Register() {
  <div class="register">
    <div class="stack"><Households/></div>
    <div class="stack"><PlotList/></div>
  </div>
}
