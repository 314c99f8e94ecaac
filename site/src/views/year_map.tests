import test_tabs { css }
import ../pages { open_village, open_year, small_village }

with test_tabs

test "the map draws each field as it's used in the open year" {
  tab = open_village(small_village())
  expect tab.texts(css(".field[data-use=sown] .name")) == ["Alto", "Duna"]
  expect tab.texts(css(".field:has(.llama) .name")) == ["Era"]
  expect tab.texts(css(".field.bare .name")) == ["Cerro"]
  open_year(tab, 2031)
  expect tab.texts(css(".field[data-use=sown] .name")) == ["Bajo"]
  expect tab.texts(css(".field.bare .name")) == ["Alto", "Duna"]
}

test "a trespass is marked on the border where it is" {
  tab = open_village(small_village())

  // Duna is at 390, and Era at 520.
  expect tab.attribute(css(".trespass .mark"), "transform") == "translate(455 0)"
  open_year(tab, 2031)
  expect tab.count(css(".trespass")) == 0
}

test "the wind blows only on a stretch that's over the limit, and early sowing is marked" {
  var village = small_village()
  village.set_season(village.plots.keys()[1], village.start, :sown)
  village.set_season(village.plots.keys()[2], village.start, :sown)
  tab = open_village(village)
  open_year(tab, 2031)
  expect tab.texts(css(".field:has(.gust) .name")) == ["Cerro", "Duna"]
  expect tab.texts(css(".field:has(.mark) .name")) == ["Bajo"]
}

test "a path joins each pair of neighbors" {
  tab = open_village(small_village())
  expect tab.count(css("line.path")) == 4
  for west in [0, 130, 260, 390] {
    expect tab.count(css("line.path[x1='{west}'][x2='{west + 130}']")) == 1
  }
}
