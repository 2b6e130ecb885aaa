// What the controller does after each tick and each command. steps/ has the steps of a scan.
part of controller

// Notes that a tick has passed with the drives as they are.
pub fn Controller.count_tick(edit self) {
  claim @has_ticked
  claim every id, was in old @zones {
    distance = if @drives[id].is_running { 1 } else { 0 }
    has_run(was.approach?.timing, @zones[id].approach?.timing, distance)
      and has_run(was.passage?.timing, @zones[id].passage?.timing, distance)
      and @zones[id].swept == was.swept.map(swept => swept + distance)
  }

  @now += 1
  @has_ticked = true
  for id, drive in @drives {
    if drive.is_running { @zones[id].count_drive() }
  }
}

// Reads the beams, and sets the drives. Call it after each tick, and after any other change.
pub fn Controller.scan(edit self, beams: [Bool]) -> List<Report> {
  require beams.size == @zones.size
  proved require tracks_every_carton(self)

  // A zone whose beam is blocked is never believed clear, and a clear beam has no jam.
  claim every id, is_blocked in beams { (@zones[id].passage is not none) == is_blocked }

  // A carton keeps each zone, and a jam stays latched, for as long as the beam is blocked.
  claim every id, is_blocked in beams {
    if is_blocked { stays_on_beam(old self, self, id) }
  }

  // It also keeps the zone that it was admitted or released into, whose beam it has yet to reach.
  claim every id, zone in old @zones {
    if zone.approach is not none or beams[id] { keeps_zone(old self, self, id) }
  }

  // Each carton that stops traveling is reported once, and as delivered only at its exit.
  claim accounts_for(old @ledger, @ledger, [], result)
  claim every report in result { is_delivered_rightly(old self, beams, report) }

  // No load is given up for being late while a stray hides its beam, or as the stray goes.
  claim every report in result { is_missed_rightly(old self, beams, report) }

  // A zone is swept when a load is given up for being late there, and only then.
  claim every report in result { starts_sweep(old self, self, beams, report) }
  claim every id in 0..@zones.size { times_sweep(old @zones, @zones, result, id) }

  // A carton's exit changes only with one `rerouted`, as a divert releases it toward its overflow.
  claim reports_new_exits(old @ledger, @ledger, [], result)
  claim every report in result { is_rerouted_rightly(old self, self, report) }

  // A carton is never rerouted while a branch to its own exit is believed clear.
  claim every report in result { had_no_clear_branch(old self, self, report) }

  claim has_reacted(self) and not @has_ticked
  claim every id in 0..@zones.size { reports_jam(old @zones, @zones, result, id) }
  claim every id in 0..@zones.size { is_recognized(old self, self, id) }

  // A carton that is neither late nor early is never jammed or lost.
  claim every number: Int {
    if is_untroubled(old @zones, [], number)
        and clears_only_when_due(old self, beams, :carton(number)) {
      is_untroubled(@zones, result, number)
    }
  }

  var reports = List<Report>()
  busy_entries = @line.entries.filter(id => not @zones[id].is_clear())

  // Take in what the beams show, and then what has run out of time.
  @end_passages(beams, edit reports)
  @begin_passages(beams, edit reports)
  @end_sweeps()
  @check_deadlines(edit reports)
  stopped = @stopped_loads()
  @watch_diverts(stopped, edit reports)
  spec observed = self
  prove has_only_observed(old self, observed, beams, reports)

  // Act on it.
  @release_waiting_loads(stopped, edit reports)
  proof releases_span_scan(old self, observed, self, reports)
  @set_drives(stopped)
  @report_ready(busy_entries, edit reports)

  @has_ticked = false
  reports
}

// Reports each of these entries that has become clear.
fn Controller.report_ready(self, entries: [ZoneId], edit reports: List<Report>) {
  claim keeps_reports(old reports, reports)
  claim every report in reports { (old reports).has(report) or report is :ready(_) }
  claim accounts_for(@ledger, @ledger, old reports, reports)
  claim reports_new_exits(@ledger, @ledger, old reports, reports)

  for id in entries {
    if @zones[id].is_clear() { reports.push(:ready(id)) }
  }
}
