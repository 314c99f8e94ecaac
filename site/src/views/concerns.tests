import test_tabs { BrowserTab, css }
import ../pages { drag_to, headlines, open_village, open_year, small_village }
import ../rules/helpers
import ../rules/land { Rules }

with test_tabs

fn details(tab: BrowserTab) -> List<Text> { tab.texts(css(".concern > p")) }

test "each year names its own concerns" {
  tab = open_village(small_village())
  expect headlines(tab) == ["Llamas on Era are beside the crop on Duna"]
  expect details(tab) == ["The harvest at risk goes to Quispe."]
  expect tab.texts(css(".harvests span")) == ["1.2 ha, share 1", "1.5 ha, share 0.8"]
  expect tab.count(css(".harvests .short")) == 0

  open_year(tab, 2031)
  expect headlines(tab) == ["Quispe has no harvest"]
  expect tab.texts(css(".harvests span")) == ["0 ha, share 0.8", "1 ha, share 1"]
  expect tab.texts(css(".harvests .short strong")) == ["Quispe"]
}

test "a household is named when it's short, though the village's total is enough" {
  var village = small_village()
  [alto, _, _, _, era] = village.plots.keys() else panic("there are five plots")
  village.set_season(alto, village.start, :resting)
  village.set_season(era, village.start, :lent(village.plot(alto).owner))
  tab = open_village(village)
  expect tab.texts(css("[data-use=sown] h2")) == ["Sown 2.05 ha"]
  expect headlines(tab) == ["Mamani is 0.45 ha short", "The llamas have nowhere to graze"]
  expect details(tab) == ["The agreed share is 1 ha.", "They have 0 ha of the 0.5 ha agreed."]
}

test "sowing a plot earlier spoils the later years, and the page says which" {
  tab = open_village(small_village())
  drag_to(tab, "Bajo", "sown")
  expect tab.is_visible("That changes what's to settle in 2031.")
  open_year(tab, 2031)
  expect headlines(tab)
    == ["Bajo is sown too soon", "Mamani has no harvest", "Quispe has no harvest"]
  expect details(tab)[..2] == [
    "It was sown in 2030, and has had 0 of its 2 years of rest.",
    "The agreed share is 1 ha. The 1 ha sown too soon can't count.",
  ]
}

test "neighbors that were harvested together are a bare stretch the year after" {
  var village = small_village()
  bajo = village.plots.keys()[1]
  village.set_season(bajo, village.start, :sown)
  village.set_season(bajo, village.start + 1, :resting)
  village.set_rules(Rules { ..village.rules, least_pasture: 60 })
  tab = open_village(village)
  open_year(tab, 2031)
  expect headlines(tab)[2..]
    == ["2.2 ha lie bare to the wind", "The llamas have too little pasture"]
  expect details(tab)[2..] == [
    "There's no cover yet on Alto and Bajo. The limit for one stretch is 2 ha.",
    "They have 0.55 ha of the 0.6 ha agreed.",
  ]
}

test "a year with no concerns says so" {
  var village = small_village()
  village.set_neighbors(village.plots.keys()[4], [])
  tab = open_village(village)
  expect tab.is_visible("Nothing to settle") and tab.texts(css(".verdict"))[0] == "Settled"
  open_year(tab, 2031)
  expect not tab.is_visible("Nothing to settle")
}

test "the bars show how much of a share is met, and how each year's land is divided" {
  var village = small_village()
  village.change_household(village.households.keys()[0], land.Household {
    name: "Mamani",
    share: 200,
  })

  tab = open_village(village)
  expect tab.attribute(css(".short progress"), "max") == "200"
  expect tab.value(css(".short progress")) == "120"
  styles = ["sown", "resting", "grazed"].map(use => {
    tab.attribute(css(".years [role=tab]:nth-child(2) [data-use={use}]"), "style") else ""
  })

  expect styles.map(style => style.replace(" ", "").replace(";", ""))
    == ["flex-grow:100", "flex-grow:350", "flex-grow:55"]
}

test "a change that touches only its own year gives no warning about later ones" {
  tab = open_village(small_village())
  drag_to(tab, "Bajo", "grazed")
  expect headlines(tab).size == 2 and tab.count(css(".toast")) == 0
}

test "the crop at risk is the borrower's, if the plot is lent" {
  var village = small_village()
  village.set_season(village.plots.keys()[3], village.start, :lent(village.households.keys()[0]))
  tab = open_village(village)
  expect headlines(tab) == ["Quispe has no harvest", "Llamas on Era are beside the crop on Duna"]
  expect details(tab)[1] == "The harvest at risk goes to Mamani."
}

test "grazing beside a plot that's lent in parts is one concern, which names all who harvest it" {
  var village = pages.cerro_in_parts()
  cerro = village.plots.keys()[0]
  village.set_neighbors(helpers.add_plot(edit village, village.plot(cerro).owner, 100, "g"), [
    cerro,
  ])
  tab = open_village(village)
  expect headlines(tab)
    == ["Choque is 0.5 ha short", "Llamas on Plot 2 are beside the crop on Cerro"]
  expect details(tab)[1] == "The harvest at risk goes to Apaza, Choque and Mamani."
}

test "an early sowing's rest so far leaves out grazing that doesn't count" {
  var village = small_village()
  village.set_rules(Rules { ..village.rules, grazing_is_rest: false })
  village.set_season(village.plots.keys()[0], village.start + 1, :grazed)
  tab = open_village(village)
  open_year(tab, 2033)
  expect details(tab)[0] == "It was sown in 2030, and has had 1 of its 2 years of rest."
  expect tab.texts(css(".plot-card.too-soon strong")) == ["Alto"]
}
