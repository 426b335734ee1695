// What the claims in scheduling.stet mean. None of this runs.
part of state

// Every other sailing that's still to sail has another vessel, port or time.
spec fn State.can_schedule(self, id: Str, sailing: Sailing) -> Bool {
  every other_id: Text {
    if other_id != id and @sailings.row(other_id) is some(other) and not other.has_departed {
      spelling_key(other.vessel) != spelling_key(sailing.vessel)
        or other.origin != sailing.origin
        or other.destination != sailing.destination
        or other.departs_at != sailing.departs_at
    }
  }
}

// Every container has the label that it had, and is on the same sailing.
spec fn State.keeps_labels_of(self, before: State) -> Bool {
  every id: Text {
    (was, now) = (before.containers.row(id), @containers.row(id))
    now?.label == was?.label and now?.sailing == was?.sailing
  }
}
