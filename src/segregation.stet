// The managers' table of which classes of goods can't travel together.

pub type GoodsClass = Text
  where not it.is_blank() and it.size <= 40, "must be 1 to 40 bytes of text"

// A pair counts both ways. A class that's paired with itself keeps two shipments of it apart.
pub data Segregation {
  classes: Set<GoodsClass> = Set(),
  incompatible: Set<(GoodsClass, GoodsClass)> = Set(),
}

// Every shipment's class is listed, and no two shipments make an incompatible pair.
pub spec fn Segregation.is_safe(self, shipments: [GoodsClass]) -> Bool {
  every i in 0..shipments.size {
    @classes.has(shipments[i]) and every j in 0..shipments.size {
      i == j or not @incompatible.has((shipments[i], shipments[j]))
    }
  }
}

// Says whether shipments of these classes, one for each item, may share a container. A class that
// the table doesn't list may not travel at all, since nothing says what it's safe with.
pub fn Segregation.allows(self, shipments: [GoodsClass]) -> Bool {
  claim result == @is_safe(shipments)

  var earlier = Set<GoodsClass>()
  for done, class in shipments {
    invariant @is_safe(shipments[..done])
    invariant every other: GoodsClass { earlier.has(other) == shipments[..done].has(other) }

    if not @classes.has(class) or earlier.any(other => @keeps_apart(class, other)) { return false }
    earlier.add(class)
  }

  true
}

pub fn Segregation.keeps_apart(self, a: GoodsClass, b: GoodsClass) -> Bool {
  @incompatible.has((a, b)) or @incompatible.has((b, a))
}

// Pairs that a manager names in order to drop them. They count both ways, and needn't be in a
// table.
pub type NamedPairs = Set<(Text, Text)>

// The pairs of this table that the next one leaves out unnamed, though it lists their classes.
pub fn Segregation.pairs_lost_in(
  self,
  next: Segregation,
  named: NamedPairs,
) -> List<(GoodsClass, GoodsClass)> {
  @incompatible.keys().filter(((a, b)) => {
    is_named = named.has((a, b)) or named.has((b, a))
    next.classes.has(a) and next.classes.has(b) and not next.keeps_apart(a, b) and not is_named
  })
}

// A table with its classes numbered, so that a pair is looked up without hashing their names. It
// takes a while to make, and is for checking many containers.
pub type Grid {
  pub readonly segregation: Segregation,
  numbers: Map<GoodsClass, Size>,
  is_apart: List<List<Bool>>,
}
  claim every class: GoodsClass { @numbers.has(class) == @segregation.classes.has(class) }
  claim every a: GoodsClass, b: GoodsClass {
    if @numbers.get(a) is some(row) and @numbers.get(b) is some(column) {
      @is_apart.get(row)?.get(column) == @segregation.keeps_apart(a, b)
    }
  }

pub fn Grid.new(segregation: Segregation) -> Grid {
  claim identical(result.segregation, segregation)

  classes = segregation.classes.keys()
  var numbers = Map<GoodsClass, Size>()
  for number, class in classes {
    invariant every other: GoodsClass { numbers.has(other) == classes[..number].has(other) }
    invariant every other: GoodsClass {
      if numbers.get(other) is some(at) { classes.get(at) == other }
    }

    numbers[class] = number
  }

  is_apart = classes.map(a => classes.map(b => segregation.keeps_apart(a, b)))
  Grid { segregation, numbers, is_apart }
}

pub fn Grid.allows(self, shipments: [GoodsClass]) -> Bool {
  claim result == @segregation.is_safe(shipments)

  var earlier = List<Size>()
  for done, class in shipments {
    invariant @segregation.is_safe(shipments[..done])
    invariant earlier.size == done
    invariant every at in 0..done { @numbers.get(shipments[at]) == earlier[at] }

    number = @numbers.get(class) else return false
    row = @is_apart[number]
    if earlier.any(other => row[other]) { return false }
    earlier.push(number)
  }

  true
}
