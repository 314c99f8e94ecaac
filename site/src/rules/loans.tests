import json
import ./helpers { add_household, add_plot, lend_parts }
import ./shares
import ./village { Village }

// Apaza, Choque and Mamani, who holds a plot of 4 ha and lends 1 ha and 0.5 ha of it to the others.
fn shared_plot() -> (Village, land.PlotId, [HouseholdId; 3]) {
  var village = Village("Test", 2027, 2)
  apaza = add_household(edit village, "Apaza", 100)
  choque = add_household(edit village, "Choque", 100)
  mamani = add_household(edit village, "Mamani", 100)
  cerro = add_plot(edit village, mamani, 400, "")
  lend_parts(edit village, cerro, village.start, [(apaza, 100), (choque, 50)])
  (village, cerro, [apaza, choque, mamani])
}

fn harvests(village: Village, year: Year) -> List<Int> {
  village.households.keys().map(id => shares.harvest(village, id, year))
}

test "the owner harvests what the parts leave, and no part counts if the plot is sown too soon" {
  var (village, cerro, ids) = shared_plot()
  expect harvests(village, village.start) == [100, 50, 250]
  expect village.area_in(village.start, :sown) == 400
  village.set_last_sown(cerro, village.start - 1)
  expect harvests(village, village.start) == [0, 0, 0]
  expect ids.map(id => shares.uncounted(village, id, village.start)) == [100, 50, 250]
}

test "parts are refused if they exceed the plot, or name its owner, a stranger or anyone twice" {
  var (village, cerro, [apaza, choque, mamani]) = shared_plot()
  year = village.start
  expect lend_parts(edit village, cerro, year, [
    (apaza, 300),
    (choque, 101),
  ]) fails :parts_do_not_fit
  expect lend_parts(edit village, cerro, year, [(mamani, 1)]) fails :parts_do_not_fit
  expect lend_parts(edit village, cerro, year, [(apaza, 1), (apaza, 1)]) fails :parts_do_not_fit
  expect lend_parts(edit village, cerro, year, [(HouseholdId(99), 1)]) fails :no_such_household
  lend_parts(edit village, cerro, year, [(apaza, 300), (choque, 100)])
  expect harvests(village, year) == [300, 100, 0]
}

test "a part returns to the owner if its borrower is removed, or is given the plot" {
  (village, cerro, [apaza, choque, _]) = shared_plot()
  var fewer = copy village, given = copy village
  fewer.remove_household(choque)
  expect harvests(fewer, village.start) == [100, 300]
  fewer.remove_household(apaza)
  expect fewer.plot(cerro).seasons[village.start] == :sown
  given.change_plot(cerro, "Cerro", apaza, 400)
  expect harvests(given, village.start) == [350, 50, 0]
}

test "a plot can't be made smaller than a planned year's parts" {
  var (village, cerro, [apaza, choque, mamani]) = shared_plot()
  expect village.change_plot(cerro, "Cerro", mamani, 149) fails :smaller_than_parts(2027)
  lend_parts(edit village, cerro, village.start + 1, [(apaza, 151)])
  expect village.change_plot(cerro, "Cerro", mamani, 150) fails :smaller_than_parts(2028)

  // The new owner's own parts don't have to fit, and nor does a whole loan.
  village.change_plot(cerro, "Cerro", apaza, 50)
  expect village.plot(cerro).seasons[village.start..] == [:lent(choque), :sown]
  village.change_plot(cerro, "Cerro", apaza, 10)
  expect harvests(village, village.start) == [0, 10, 0]
}

test "a closed year's parts are cut to fit, and the household entered last loses first" {
  var (village, cerro, [_, _, mamani]) = shared_plot()
  year = village.start
  village.close_year(year)
  (area, left) = each((160, [100, 50, 10]), (120, [100, 20, 0]), (100, [100, 0, 0]), (1, [1, 0, 0]))
  village.change_plot(cerro, "Cerro", mamani, area)
  expect harvests(village, year) == left
}

test "a village with parts reads back, unless they exceed their plot" {
  (village, _, _) = shared_plot()
  text = json.encode(village)
  expect json.try_decode<Village>(text) == village
  expect json.try_decode<Village>(text.replace(`"area":400`, `"area":150`)) is not none
  expect json.try_decode<Village>(text.replace(`"area":400`, `"area":149`)) is none
  expect json.try_decode<Village>(text.replace(`"to":2`, `"to":9`)) is none
}
