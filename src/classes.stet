// The routes for the segregation table. Customers read it to learn which classes they can book.
import error
import json { Json }
import server/http { Request, Response, SignedIn }
import server/verbs { Verbs }
import ./access { Manager }
import ./refusal { conflict_listing }
import ./segregation { GoodsClass, Segregation }
import ./state { database }

pub fn add_routes(edit router: http.Router<Text>) {
  router.read("GET /segregation", show)

  // This has room for every pair of the most classes, with the longest names, and time to check
  // every container that's still to sail.
  router.with(
    http.Options { max_body: 1 << 20, cpu: 10s },
    group => group.write("PUT /segregation", replace_table),
  )
}

type Classes = List<GoodsClass> where it.size <= 100

data TableBody is Json {
  classes: Classes,
  incompatible: List<(GoodsClass, GoodsClass)>,
  drop: List<(Text, Text)> = [],
}

data TableView is Json { classes: List<GoodsClass>, incompatible: List<(GoodsClass, GoodsClass)> }

fn view(segregation: Segregation) -> TableView {
  TableView { classes: segregation.classes.keys(), incompatible: segregation.incompatible.keys() }
}

fn show(_: SignedIn<Text>, request: Request) -> TableView {
  database.read(request, state => view(state.segregation))
}

fn already_packed(containers: List<Text>) -> Response {
  message: Literal = "these containers hold goods that the new table doesn't allow"
  conflict_listing(message, "already_packed", "containers", containers)
}

// The new table may have been made from an older copy.
fn drops_pair(pairs: List<(GoodsClass, GoodsClass)>) -> Response {
  message: Literal = "the new table leaves out these pairs, so add them to it or name them in drop"
  conflict_listing(message, "drops_pair", "pairs", pairs)
}

fn replace_table(caller: Manager, request: Request, body: TableBody) -> Response {
  classes = Set.of(body.classes)

  // A misspelled pair would keep nothing apart.
  is_known = body.incompatible.all(((a, b)) => classes.has(a) and classes.has(b))
  error.check(is_known, "a pair names a class that isn't in the list of classes", "unknown_class")
  segregation = Segregation { classes, incompatible: Set.of(body.incompatible) }
  named = Set.of(body.drop)

  database.write(request, caller, (state, _) => {
    containers = state.containers_against(segregation)
    if not containers.is_empty() { return already_packed(containers) }

    pairs = state.segregation.pairs_lost_in(segregation, named)
    if not pairs.is_empty() { return drops_pair(pairs) }

    state.set_segregation(segregation, named)
    http.json_of(200, view(state.segregation))
  })
}
