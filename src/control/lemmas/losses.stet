// What the proofs of steps/losses.stet need.
part of controller

// What writing a load off does to a zone, when this many strays had been found.
spec fn is_rid_of(before: Belief, after: Belief, load: Load, strays: Int) -> Bool {
  if after.approach != (if before.approach?.load == load { none } else { before.approach }) {
    return false
  }

  if after.swept != before.swept { return false }
  if before.passage?.load != load { return after.passage == before.passage }
  after.passage is some(passage)
    and passage.load is :stray(number)
    and number > strays
    and passage.timing.until_overdue() > 0
}
