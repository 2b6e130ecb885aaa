// How the reports agree with the counts.
part of controller

// While the ledger went from `before` to `after`, the reports grew from `earlier` to `later`. The
// new ones name each carton that stopped traveling once, and no other, as delivered or missing, and
// the two counts grew by the number of each.
pub spec fn accounts_for(
  before: Ledger,
  after: Ledger,
  earlier: [Report],
  later: [Report],
) -> Bool {
  after.delivered - before.delivered == deliveries(later) - deliveries(earlier)
    and after.lost - before.lost == losses(later) - losses(earlier)
    and every number: Int {
      times_settled(after, number) - times_settled(before, number)
        == times_reported(later, number) - times_reported(earlier, number)
    }
}

spec fn deliveries(reports: [Report]) -> Int { reports.count(report => report is :delivered(_, _)) }

spec fn losses(reports: [Report]) -> Int {
  reports.count(report => report is :missing(:carton(_), _))
}

spec fn times_settled(ledger: Ledger, number: Int) -> Int {
  if number <= ledger.admitted and not ledger.traveling.has(number) { 1 } else { 0 }
}

spec fn times_reported(reports: [Report], number: Int) -> Int {
  reports.count(
    report => report is :delivered(load, _) | :missing(load, _) and load == :carton(number)
  )
}
