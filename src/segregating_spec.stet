// What the claims in segregating.stet mean. None of this runs.
part of state

// That container is still to sail, and holds goods that this table doesn't allow.
spec fn State.is_against(self, id: Str, segregation: Segregation) -> Bool {
  @containers.row(id) is some(container)
    and @sailings.row(container.sailing)?.has_departed == false
    and not container.is_safe_under(segregation)
}
