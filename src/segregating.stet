// Replaces the segregation table, and checks goods against it.
part of state

// The ids of the containers that are still to sail, and whose goods this table doesn't allow.
pub fn State.containers_against(self, segregation: Segregation) -> List<Text> {
  // The route for a new table and the rule that checks it both rely on this.
  claim every id: Text { result.has(id) == @is_against(id, segregation) }

  grid = Grid(segregation)
  var ids = List<Text>()
  sailing_ids = @sailings.all_by(it => it.still_to_depart).keys()
  prove every id: Text {
    sailing_ids.has(id) == (@sailings.row(id)?.has_departed == false)
  }

  for done, sailing_id in sailing_ids {
    invariant every id: Text {
      ids.has(id)
        == (@containers.row(id) is some(container)
          and sailing_ids[..done].has(container.sailing)
          and not container.is_safe_under(segregation))
    }

    spec earlier = ids
    for row in @containers.all_with_key(it => it.sailing, sailing_id) {
      invariant every id: Text {
        ids.has(id)
          == (earlier.has(id)
            or (@containers.row(id) is some(container)
              and container.sailing == sailing_id
              and not _rest.rows_left().has(id)
              and not container.is_safe_under(segregation)))
      }

      if not row.value().obeys_grid(grid) { ids.push(row.key()) }
    }
  }

  ids
}

// This is the only way for a route to change the table.
pub fn State.set_segregation(edit self, next: Segregation, named: NamedPairs) {
  // Two listed classes stay apart until a manager names their pair.
  proved require every a: GoodsClass, b: GoodsClass {
    if @segregation.keeps_apart(a, b) and next.classes.has(a) and next.classes.has(b) {
      next.keeps_apart(a, b) or named.has((a, b)) or named.has((b, a))
    }
  }

  @segregation = Frozen.of(next)
}

pub fn check_listed(segregation: Segregation, class: GoodsClass) {
  if not segregation.classes.has(class) {
    fail error.conflict("the segregation table doesn't list this class", "unknown_class")
  }
}
