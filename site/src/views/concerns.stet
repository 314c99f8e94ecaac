// What's still to be settled in the open year.
import icons { Icon }
import ../desk
import ../notices
import ../rules/review { Concern }
import ./drafting { DraftButton }
import ./exchanges { Exchanges }

// A search takes a moment in a large village, so the concerns after these wait until she asks.
const searched_at_once = 5

pub view Concerns() {
  <section class="concerns">
    <header>
      <h2>"To settle for {desk.village.calendar(desk.year)}"</h2>
      <DraftButton/>
    </header>
    if desk.concerns.is_empty() {
      <div class="all-settled">
        <Icon name={icons.sun}/>
        <strong>"Nothing to settle"</strong>
        <p>
          "Every household has its share from rested land. The llamas have the pasture agreed, none of it borders a crop, and no bare stretch is over the limit."
        </p>
      </div>
    }
    <ul tabindex="-1">
      for at, concern in desk.concerns key (desk.year, concern.subject()) {
        <ConcernCard concern={concern} is_leading={at < searched_at_once}/>
      }
    </ul>
  </section>
}

view ConcernCard(concern: Concern, is_leading: Bool) {
  var was_asked = false

  <li class="concern">
    <span class="sign"><Sign concern={concern}/></span>
    <h3>{notices.headline(desk.village, concern)}</h3>
    <p>{notices.detail(desk.village, desk.year, concern)}</p>
    if is_leading or @was_asked {
      <Exchanges concern={concern}/>
    } else {
      <button class="link find" on.click={@was_asked = true}>"Find an exchange"</button>
    }
  </li>
}

view Sign(concern: Concern) {
  match concern {
    :too_soon(_) => <Icon name={icons.hourglass}/>
    :short(_) => <Icon name={icons.house}/>
    :trespass(_) => <Icon name={icons.footprints}/>
    :exposed(_) => <Icon name={icons.wind}/>
    :little_pasture(_) => <Icon name={icons.sprout}/>
  }
}
