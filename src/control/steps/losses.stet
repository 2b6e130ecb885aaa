// Giving up on a load, which a scan does if it leaves a beam too soon or is too late at one.
part of controller

// Stops following a load that went missing at a zone, and frees the zone that it was heading for.
// If it was thought to be on a beam that is still blocked, then what's there is a stray.
fn Controller.write_off(edit self, load: Load, at: ZoneId, edit reports: List<Report>) {
  claim every report in reports {
    (old reports).has(report) or report == :missing(load, at) or report is :stray(_, _)
  }

  claim every report in old reports { reports.has(report) }
  claim reports.has(:missing(load, at))
  claim every id, was in old @zones { is_rid_of(was, @zones[id], load, old @strays) }
  claim adds_no_delivery_or_rerouting(old reports, reports)
  claim accounts_for(old @ledger, @ledger, old reports, reports)
  claim every number: Int {
    if load == :carton(number) or is_tracked(old self, number) { is_tracked(self, number) }
  }

  if load is :carton(number) { @ledger.settle(number, :lost) }
  reports.push(:missing(load, at))
  occupied = @zones_occupied_by(load)
  for done, id in occupied {
    invariant every other, was in old @zones {
      if occupied[..done].has(other) {
        is_rid_of(was, @zones[other], load, old @strays)
      } else {
        @zones[other] == was
      }
    }

    if @zones[id].approach?.load == load { @zones[id].end_approach() }
    if @zones[id].passage?.load == load { @find_stray(id, edit reports) }
  }

  prove every number: Int {
    if load != :carton(number) { trail_of(@zones, number) == trail_of(old @zones, number) }
  }
}
