import test_tabs { css, open_tab }
import ./pages { headlines, open_village, small_village }

with test_tabs

test "a first visit shows an example with something to discuss" {
  tab = open_tab("/")
  expect headlines(tab) == [
    "Doña Felipa has no harvest",
    "Llamas on Capilla are beside the crop on Chullpa",
    "Llamas on Capilla are beside the crop on Ajata",
    "3.8 ha lie bare to the wind",
  ]
  tab.click("Agree: Quispe lends 0.6 ha of Puquio to Doña Felipa")
  expect tab.count(css(".harvests .short")) == 0
}

test "a double click agrees to one exchange, and not to the next one too" {
  tab = open_tab("/")
  tab.double_click("Agree: Quispe lends 0.6 ha of Puquio to Doña Felipa")
  tab.click("Undo")
  expect tab.is_disabled("Undo")
}

test "every screen fits a phone" {
  tab = open_tab("/")
  tab.resize(360, 740)
  for screen in Screen.all {
    tab.click(screen.label)
    expect not tab.overflows_horizontally(css("html"))
  }
}

test "nothing that's clicked or typed at random breaks the page" {
  set_time_limit(5m)
  tab = open_village(small_village())
  tab.click(each("Plan", "All years", "Village"))
  tab.run_random_steps(40)
}

test "a large village is drafted until every household has its share" {
  set_time_limit(5m)
  tab = open_village(pages.large_village())
  tab.click("Draft all years")
  tab.click("Use this draft")
  tab.click("All years")
  expect tab.count(css(".tile.harvest")) == 300 and tab.count(css(".tile.alarm")) == 0
}

test "a draft of the example leaves just two bare stretches" {
  tab = open_tab("/")
  tab.click("Draft all years")
  expect tab.is_visible("With 7 changes, the plan goes from 9 concerns to 2.")
  expect tab.texts(css(".draft-years .left"))
    == List<Text>.filled(2, "Still to settle: 3.8 ha lie bare to the wind")
}
