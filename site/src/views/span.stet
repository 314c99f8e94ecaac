// The years that the plan covers, and the buttons that move its ends.
import widgets/dialog
import ../as_seen
import ../desk
import ../rules/land { Season }
import ../rules/village { Village }

fn first_year() -> Int { desk.village.calendar(desk.village.start) }

fn last_year() -> Int { desk.village.calendar(desk.village.end - 1) }

action close_first_year() {
  skip if running

  opened = copy desk.village
  is_sure = await dialog.confirm(
    "Close {first_year()}?",
    detail: "Check first that the plan shows what was really sown and grazed. The year then leaves the board, and its crops still count toward each plot's rest.",
    accept: "Close the year",
  )
  if is_sure {
    as_seen.change(opened, it => it.calendar(it.start), it => it.close_year(opened.start))
  }
}

fn add_year() { desk.change(it => it.add_year()) }

// What she would be dropping.
data LastYear { year: Int, plots: List<(Text, Season)> }

fn last_year_of(it: Village) -> LastYear {
  LastYear {
    year: it.calendar(it.end - 1),
    plots: it.plots.map((_, plot) => (plot.name, plot.seasons[it.end - 1])),
  }
}

action drop_last_year() {
  skip if running

  opened = copy desk.village
  seen = last_year_of(opened)
  if seen.plots.any(((_, season)) => season != :resting) {
    is_sure = await dialog.confirm(
      "Drop {seen.year}?",
      detail: "The crops and grazing that are planned for that year go with it.",
      accept: "Drop the year",
      is_destructive: true,
    )
    if not is_sure { return }
  }

  as_seen.change(opened, last_year_of, it => it.drop_last_year())
}

pub view Span() {
  count = desk.village.end - desk.village.start

  <section class="ledger span">
    <header>
      <h2>
        if count == 1 {
          "Planned for {first_year()}"
        } else {
          "Planned from {first_year()} to {last_year()}"
        }
      </h2>
    </header>
    <div class="row">
      <button on.click={close_first_year()}>"Close {first_year()}…"</button>
      <button disabled={count == village.max_planned_years} on.click={add_year()}>
        "Add {last_year() + 1}"
      </button>
      // The second half of a double click would drop the year before.
      <button disabled={count == 1} on.click={if event.click_count < 2 { drop_last_year() }}>
        "Drop {last_year()}"
      </button>
    </div>
  </section>
}
