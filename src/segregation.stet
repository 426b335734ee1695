// The managers' table of which classes of goods can't travel together.

pub type GoodsClass = Text
  where not it.is_blank() and it.size <= 40, "must be 1 to 40 bytes of text"

// A pair counts both ways. A class that's paired with itself keeps two shipments of it apart.
pub data Segregation {
  classes: Set<GoodsClass> = Set(),
  incompatible: Set<(GoodsClass, GoodsClass)> = Set(),
}

// Says whether shipments of these classes, one for each item, may share a container. A class that
// the table doesn't list may not travel at all, since nothing says what it's safe with.
pub fn Segregation.allows(self, shipments: [GoodsClass]) -> Bool {
  var earlier = Set<GoodsClass>()
  for class in shipments {
    if not @classes.has(class) or earlier.any(other => @keeps_apart(class, other)) { return false }
    earlier.add(class)
  }

  true
}

fn Segregation.keeps_apart(self, a: GoodsClass, b: GoodsClass) -> Bool {
  @incompatible.has((a, b)) or @incompatible.has((b, a))
}
