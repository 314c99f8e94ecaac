// The screen where the secretary enters the village.
import ./households { Households }

pub view Register() {
  <div class="register">
    <Households/>
  </div>
}
