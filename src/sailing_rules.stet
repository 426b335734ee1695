// The rules that every change to a sailing has to follow.
part of state

fn guard_sailings(before: State, after: State, edit tx: Tx) {
  kept_years =
    tx.keeps_rule("a new time has a four-digit year", new_times_are_readable(before, after))
  proved require kept_years

  kept_voyages = tx.keeps_rule(
    "no sailing is made to repeat one that's still to sail",
    new_voyages_differ(before, after),
  )
  proved require kept_voyages

  kept_departures = tx.keeps_rule("a departure is final", departures_stand(before, after))
  proved require kept_departures
}

// A sailing that's older than this rule may keep its times.
fn new_times_are_readable(before: State, after: State) -> Bool {
  after.sailings.all_new_values(
    before.sailings,
    sailing => (sailing.cutoff_at, sailing.departs_at),
    ((cutoff_at, departs_at)) => has_four_digit_year(cutoff_at) and has_four_digit_year(departs_at),
  )
}

// Sailings that are older than this rule may go on repeating each other.
fn new_voyages_differ(before: State, after: State) -> Bool {
  after.sailings.all_changes(before.sailings, (id, earlier, later) => {
    now = later else return true
    (earlier is some(was) and was.voyage() == now.voyage()) or after.is_voyage_free(id, now)
  })
}

fn departures_stand(before: State, after: State) -> Bool {
  after.sailings.all_old_rows(before.sailings, was => not was.has_departed)
}
