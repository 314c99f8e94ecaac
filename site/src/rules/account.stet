// What each household has lent and borrowed. Nothing here is stored, so it follows the plots as
// they now stand. Every loan counts, even one that's sown too soon.
import ./land { HouseholdId, Year }
import ./loans
import ./village { Village }

pub data Account { lent: Int = 0, borrowed: Int = 0 }

// It's negative for a household that has lent more than it borrowed.
pub fn Account.net(self) -> Int { @borrowed - @lent }

pub type Accounts = Map<HouseholdId, Account>

// Every household's account, over the closed and planned years before this one.
pub fn before(village: Village, year: Year) -> Accounts {
  require year <= village.end

  var accounts = Map.of(village.households.keys(), household => (household, Account {}))
  for earlier in 0..year { add_year(edit accounts, village, earlier) }

  accounts
}

pub fn add_year(edit accounts: Accounts, village: Village, year: Year) {
  require year < village.end

  for _, plot in village.plots {
    for it in loans.parts_of(plot, year) {
      accounts[plot.owner].lent += it.area
      accounts[it.to].borrowed += it.area
    }
  }
}
