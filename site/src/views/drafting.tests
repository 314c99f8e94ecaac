import test_tabs { BrowserTab, css }
import ../pages { new_village, open_village, uneven_holdings }
import ../rules/helpers { add_household, add_plot }
import ../rules/land { Rules }
import ../rules/village { Village }

with test_tabs

// One household has two plots that need a year of rest, and only the first is planned.
fn half_planned() -> Village {
  var village = Village("Llica", 2030, 3)
  village.set_rules(Rules { rest_years: 1, least_pasture: 0 })
  owner = add_household(edit village, "Mamani", 100)
  _ = add_plot(edit village, owner, 100, "S..")
  _ = add_plot(edit village, owner, 100, "...")
  village
}

test "a draft lists its changes, and is taken or undone as one step" {
  tab = open_village(half_planned())
  tab.click("Draft all years")
  expect tab.is_visible("With 2 changes, the plan goes from 2 concerns to 0.")
  expect tab.texts(css(".draft-years b")) == ["2031", "2032"]
  expect tab.texts(css(".draft-years .step")) == ["Sow Plot 2", "Sow Plot 1"]
  tab.click("Keep my plan")
  expect tab.is_disabled("Undo")

  tab.click("Draft all years")
  tab.click("Use this draft")
  expect tab.texts(css(".verdict")) == ["Settled", "Settled", "Settled"]
  expect tab.is_disabled("Draft all years")
  tab.click("Undo")
  expect tab.texts(css(".verdict")) == ["Settled", "1 concern", "1 concern"]
}

test "a draft names the household that it couldn't provide for" {
  var village = half_planned()
  village.set_rules(Rules { ..village.rules, rest_years: 2 })
  tab = open_village(village)
  tab.click("Draft all years")
  expect tab.texts(css(".draft-years .left")) == ["Still to settle: Mamani has no harvest"]
  tab.click("Use this draft")
  tab.click("Draft all years")
  expect tab.has_text(css("dialog"), "No exchange was found that improves this plan.")
}

// Takes a draft, and opens the sheet of all the years.
fn use_draft(village: Village) -> BrowserTab {
  tab = open_village(village)
  tab.click("Draft all years")
  tab.click("Use this draft")
  tab.click("All years")
  tab
}

// The households' rows are in order of name.
fn harvests(tab: BrowserTab) -> List<Text> { tab.texts(css(".tile.harvest")) }

fn loans(tab: BrowserTab) -> List<Text> {
  tab.texts(css("button.tile")).filter(use => use.starts_with("Lent"))
}

fn agenda(tab: BrowserTab) -> List<Text> { tab.texts(css(".agenda li")) }

fn six_times(text: Text) -> List<Text> { List.filled(6, text) }

fn every_year(headline: Str) -> List<Text> { List.filled_by(6, at => "{2027 + at} {headline}.") }

test "a draft lends nothing that its owner needs, whoever was entered first" {
  tab = use_draft(new_village(each(["Apaza", "Mamani"], ["Mamani", "Apaza"]), uneven_holdings))
  expect loans(tab).is_empty()
  expect harvests(tab) == six_times("0.5 ha, short") + six_times("1 ha")
  expect agenda(tab) == every_year("Apaza is 0.5 ha short")
}
