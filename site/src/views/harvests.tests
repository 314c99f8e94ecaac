import test_tabs { BrowserTab, css }
import ../pages { open_village }
import ../rules/helpers { add_household, add_plot }
import ../rules/village { Village }

with test_tabs

// Only the last household is short.
fn open_households(count: Int) -> BrowserTab {
  var village = Village("Llica", 2027, 1)
  for number in 1..=count {
    owner = add_household(edit village, "Household {number.zero_pad(2)}", 100)
    _ = add_plot(edit village, owner, if number == count { 50 } else { 100 }, "S")
  }

  open_village(village)
}

fn names(tab: BrowserTab) -> List<Text> { tab.texts(css(".harvests strong")) }

fn rows(tab: BrowserTab) -> Int {
  Set.of(tab.bounding_boxes(css(".harvests li")).map(box => box.y.to_fixed(0))).size
}

test "forty households take two rows, with the short one first, until she asks for them all" {
  tab = open_households(40)
  tab.resize(1366, 768)
  expect rows(tab) == 2 and names(tab)[..2] == ["Household 40", "Household 01"]
  tab.click("Show all 40 households")
  expect names(tab).size == 40
  tab.click("Show fewer")
  expect rows(tab) == 2
}

test "at any width, the tiles fill two rows at most, and the button shows just when some are left out" {
  set_time_limit(5m)
  count = each(4, 5, 10, 11, 14, 15)
  tab = open_households(count)
  for width in [360, 390, 700, 900, 1024, 1366, 1920] {
    tab.resize(width, 768)
    has_more = names(tab).size < count
    expect rows(tab) == 2 or (rows(tab) == 1 and not has_more)
    expect tab.is_visible("Show all {count} households") == has_more
  }
}
