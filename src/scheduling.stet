// Keeps one sailing from repeating another, and records a departure.
part of state

// Whether that sailing repeats none that's still to sail, apart from the one with that id.
fn State.is_voyage_free(self, id: Str, sailing: Sailing) -> Bool {
  // The routes and the rule that checks them both rely on this.
  claim result == @can_schedule(id, sailing)

  ids = @sailings.all_with_key(it => it.voyage, sailing.voyage()).keys()
  ids.all(other => other == id)
}

pub fn State.check_voyage(self, id: Str, sailing: Sailing) {
  if not @is_voyage_free(id, sailing) {
    fail error.conflict(
      "another sailing has this vessel, these ports and this departure time",
      "duplicate_sailing",
    )
  }
}

// Records that a ship has left, and issues the charges for the cargo on it.
pub fn State.depart(edit self, stamp: Stamp, sailing_id: Str) {
  claim if succeeds and (old self).is_valid() { @is_valid() }
  claim succeeds == ((old @sailings).row(sailing_id) is not none)
  claim if succeeds { @sailings.row(sailing_id)?.has_departed == true }
  claim if succeeds { passes_totals_check(old self, self) }
  claim if succeeds { @adds_nothing_to_departed(old self) }
  claim if succeeds { @keeps_labels_of(old self) }

  // No cargo sails unbilled, and no other sailing's is billed early.
  claim if (old @sailings).row(sailing_id)?.has_departed == false {
    every id: Text {
      if (old @containers).row(id) is some(was) {
        sails = was.sailing == sailing_id and was.lots.size > 0
        @containers.row(id)?.is_issued == (was.is_issued or sails)
      }
    }
  }

  sailing = @sailing(sailing_id)
  if sailing.has_departed { return }

  @sailings.put(sailing_id, Sailing { ..sailing, has_departed: true })
  ids = @containers.all_with_key(it => it.sailing, sailing_id).keys()
  for done, id in ids {
    invariant @adds_nothing_to_departed(old self)
    invariant @keeps_labels_of(old self)
    invariant every other: Text {
      if (old @containers).row(other) is some(was) {
        @containers.row(other) is some(now)
          and now.lots.size == was.lots.size
          and now.is_issued == (was.is_issued or (ids[..done].has(other) and was.lots.size > 0))
      }
    }

    container = @container(id)
    if not container.is_issued and not container.lots.is_empty() { @issue(stamp, id) }
  }

  proof new_lines_pass_totals_check(old self, self)
}
