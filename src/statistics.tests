// Lets other modules' tests compare every row at once.
pub fn tallies_of(totals: Totals) -> [Tally] { totals.tallies }
