// The main screen, which shows one year at a time.
import widgets/tabs
import ../desk
import ./board { Board }
import ./concerns { Concerns }
import ./harvests { Harvests }
import ./year_map { YearMap }
import ./years { YearTabs }

pub view Plan() {
  <YearTabs/>
  <tabs.Panel id="years" class="plan">
    <div class="land">
      <Harvests/>
      <YearMap/>
      // The key ends a drag that was begun in another year.
      <Board key={desk.year}/>
    </div>
    <Concerns/>
  </tabs.Panel>
}
