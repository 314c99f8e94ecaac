// A tab for each planned year, with its count of concerns and how its land is divided.
import icons { Icon }
import widgets/tabs
import ../desk
import ../rules/land { Use, Year }

pub view YearTabs() {
  <tabs.Tabs
    id="years"
    class="years"
    aria-label="Years"
    items={desk.reviews.map(review => review.year)}
    selected={desk.year}
    on.select={desk.open_year(value)}
  >
    view label(year) { <YearLabel year={year}/> }
  </tabs.Tabs>
}

view YearLabel(year: Year) {
  review = desk.reviews.first_where(it => it.year == year) else return
  count = review.concerns.size

  <span class="year">"{desk.village.calendar(year)}"</span>
  if count == 0 {
    <span class="verdict settled"><Icon name={icons.check}/>"Settled"</span>
  } else {
    <span class="verdict">{count.with_noun("concern", "concerns")}</span>
  }
  <span class="division" aria-hidden="true">
    for use in Use.all {
      <span data-use={use.name} style.flex-grow="{desk.village.area_in(year, use)}"></span>
    }
  </span>
}
