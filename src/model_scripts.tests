// The steps on which the server has to agree with the model. Some are generated, and some written.
import server/scenarios
import ./model { Dropping, Found, Label, Minimum, Price, Step, Table }
import ./model_driver { play }
import ./scene { with_server }

with scenarios

type Steps = List<Step> where it.size <= 40

test "the desk agrees with a plain model" (steps: Steps) {
  set_time_limit(5m)
  with_server(() => _ = play(steps))
}

// Generated steps seldom line up like these.
test "the desk and the model agree on a cancellation, a new schedule and the largest cost" {
  script: List<(Step, Int)> = [
    (:reprice(2, :exact(100_000_000_000, 167), :left_out), 200),
    (:load(2, 0, :nearly(-1, 0)), 409),
    (:load(2, 0, :nearly(-1, -1)), 200),
    (:limit(2, :nearly_full(0, -1)), 409),
    (:limit(2, :nearly_full(1, 1)), 200),
    (:load(2, 0, :all), 200),
    (:load(2, 1, :exact(1, 1)), 409),

    (:load(0, 5, :all), 409),
    (:roll(1, 2), 409),
    (:load(3, 5, :all), 200),
    (:cancel(1, 5), 409),
    (:unload(3, 5, :all), 200),
    (:cancel(0, 5), 404),
    (:cancel(1, 5), 200),
    (:load(3, 5, :all), 409),

    // Consignment 4 was booked for the 17th, so the first ship can take it once it leaves no
    // sooner.
    (:reschedule(0, 9, 16), 200),
    (:move(2, 1, 4, :all), 409),
    (:reschedule(1, 9, 16), 200),
    (:move(2, 1, 4, :exact(1, 1)), 200),
    (:reschedule(1, 9, 20), 200),
    (:load(1, 4, :all), 409),
    (:reschedule(0, 3, 17), 200),
    (:load(1, 4, :all), 200),

    (:wait(2), 200),
    (:book(0, 0, :general, 1, 1), 201),
    (:wait(1), 200),
    (:book(0, 0, :general, 1, 1), 409),
    (:depart(0), 200),
    (:crash, 200),
    (:unload(1, 4, :all), 200),
    (:roll(1, 1), 200),
  ]

  with_server(() => expect play(script.map(line => line.0)) == script.map(line => line.1))
}

test "the desk and the model agree on cargo that leaves an issued container and comes back" {
  set_time_limit(5m)
  price: Price = each(:low(0, 1), :low(1, 1), :exact(100_000_000_000, 167))
  trip: List<Step> = each(
    [:unload(2, 1, :all), :crash, :load(2, 1, :all)],
    [:issue(1), :move(2, 1, 1, :all), :move(1, 2, 1, :all), :move(2, 1, 1, :all)],
  )

  with_server(
    () => expect play([Step.reprice(2, price, :left_out)] + trip).all(status => status == 200)
  )
}

test "the desk and the model agree on which labels match" {
  set_time_limit(5m)
  label = each(Label.all)
  with_server(() => _ = play([:relabel(1, label), :roll(1, 1), :relabel(0, label), :roll(0, 1)]))
}

test "the desk and the model agree on which pairs a table may drop" {
  set_time_limit(5m)
  dropping = each(Dropping.all)
  tables: List<Table> = [
    :without_base,
    :acid_from_base,
    :acid_from_acid,
    :lax,
    :acid_from_acid,
    :without_base,
  ]
  with_server(() => _ = play(tables.map(table => Step.segregate(table, dropping))))
}

test "the desk and the model agree on which sailings repeat" {
  script: List<Step> = [
    :reschedule(1, 9, 10),
    :reschedule(2, 9, 10),
    :reschedule(3, 8, 10),
    :crash,
    :reschedule(0, 9, 14),
    :depart(0),
    :reschedule(3, 8, 10),
  ]

  with_server(() => expect play(script) == [200, 200, 409, 200, 409, 200, 200])
}

test "the desk and the model agree that a booking limit is one customer's own" {
  script: List<Step> = [
    :limit_bookings(0, 4),
    :book(0, 0, :general, 1, 1),
    :book(0, 1, :general, 1, 1),
    :book(1, 0, :general, 1, 1),
    :book(1, 1, :general, 1, 1),
  ]

  with_server(() => expect play(script) == [200, 201, 409, 201, 201])
}

test "the desk and the model agree on corrections before and after a ship leaves" {
  set_time_limit(5m)
  stage: Step = each(:crash, :issue(0), :reschedule(0, 1, 1), :depart(0))
  too_much: Found = each(:filling(1, 0), :filling(0, 1), :largest(0, 0), :largest(0, 1))
  with_server(() => _ = play([
    stage,
    :wait(1),
    :measure(0, 0, :filling(0, 0)),
    :measure(0, 0, :about(:whole(1, 2))),
    :reclassify(1, :acid),
    :measure(1, 1, too_much),
    :reclassify(0, :base),
    :measure(0, 2, too_much),
    :measure(none, 0, too_much),
    :roll(0, 1),
    :move(0, 1, 0, :all),
  ]))
}

test "the desk and the model agree on a minimum as cargo comes, goes and is corrected" {
  set_time_limit(5m)
  minimum: Minimum = each(:low(100), :fraction(2, 0), :fraction(2, 1), :exact(100_000_000_000))
  script: List<Step> = [
    :reprice(2, :low(1_000, 1), minimum),
    :load(2, 0, :exact(90_000, 1)),
    :move(0, 2, 2, :exact(90_000, 1)),
    :measure(2, 1, :about(:whole(1, 1))),
    :crash,
    :reclassify(0, :base),
    :depart(1),
    :unload(2, 4, :all),
    :reprice(2, :low(1_000, 1), :left_out),
  ]

  with_server(() => expect play(script).all(status => status < 300))
}
