// The main screen, which shows one year at a time.
import widgets/tabs
import ../desk
import ./board { Board }
import ./concerns { Concerns }
import ./harvests { Harvests }
import ./year_map { YearMap }
import ./years { YearTabs }

pub view Plan() {
  if desk.village.plots.is_empty() {
    <div class="empty">
      <h2>"There are no plots to plan yet"</h2>
      <p>
        "Enter the households, their plots and the assembly's rules, and the board appears here."
      </p>
      <a class="button primary" href="?screen=village">"Enter the village"</a>
    </div>
  } else {
    <OpenYear/>
  }
}

view OpenYear() {
  <YearTabs/>
  <tabs.Panel id="years" class="plan">
    <div class="land">
      <Harvests/>
      <YearMap/>
      // The key ends a drag that was begun in another year.
      <Board key={desk.year}/>
    </div>
    <Concerns/>
  </tabs.Panel>
}
