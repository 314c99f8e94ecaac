// What each household has lent and borrowed. Nothing here is stored, so it follows the plots as
// they now stand. Every loan counts, even one that's sown too soon.
import ./land { HouseholdId, Year }
import ./loans
import ./village { Village }

pub data Account { lent: Int = 0, borrowed: Int = 0 }

// It's negative for a household that has lent more than it borrowed.
pub fn Account.net(self) -> Int { @borrowed - @lent }

pub type Accounts = Map<HouseholdId, Account>

spec fn imbalance(accounts: Accounts) -> Int { accounts.values().sum(it => it.borrowed - it.lent) }

// Every household's account, over the closed and planned years before this one.
pub fn before(village: Village, year: Year) -> Accounts {
  require year <= village.end

  // All that's lent is borrowed.
  claim imbalance(result) == 0

  var accounts = Map.of(village.households.keys(), household => (household, Account {}))
  for earlier in 0..year { add_year(edit accounts, village, earlier) }

  accounts
}

pub fn add_year(edit accounts: Accounts, village: Village, year: Year) {
  require year < village.end
  claim imbalance(accounts) == imbalance(old accounts)

  for _, plot in village.plots {
    invariant imbalance(accounts) == imbalance(old accounts)

    for it in loans.parts_of(plot, year) {
      invariant imbalance(accounts) == imbalance(old accounts)

      accounts[plot.owner].lent += it.area
      accounts[it.to].borrowed += it.area
    }
  }
}
