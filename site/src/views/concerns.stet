// What's still to be settled in the open year.
import icons { Icon }
import ../desk
import ../notices
import ../rules/review { Concern }

pub view Concerns() {
  <section class="concerns">
    <h2>"To settle for {desk.village.calendar(desk.year)}"</h2>
    if desk.concerns.is_empty() {
      <div class="all-settled">
        <Icon name={icons.sun}/>
        <strong>"Nothing to settle"</strong>
        <p>
          "Every household has its share from rested land. The llamas have pasture away from the crops, and no bare stretch is over the limit."
        </p>
      </div>
    }
    <ul tabindex="-1">
      for concern in desk.concerns key concern.subject() { <ConcernCard concern={concern}/> }
    </ul>
  </section>
}

view ConcernCard(concern: Concern) {
  <li class="concern">
    <span class="sign"><Sign concern={concern}/></span>
    <h3>{notices.headline(desk.village, concern)}</h3>
    <p>{notices.detail(desk.village, desk.year, concern)}</p>
  </li>
}

view Sign(concern: Concern) {
  match concern {
    :too_soon(_) => <Icon name={icons.hourglass}/>
    :short(_) => <Icon name={icons.house}/>
    :trespass(_) => <Icon name={icons.footprints}/>
    :exposed(_) => <Icon name={icons.wind}/>
    :little_pasture(_) => <Icon name={icons.sprout}/>
  }
}
