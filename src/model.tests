// Plays generated seasons on the real server and on the plain ledger.
import random { Rng }
import server/scenarios
import ./ledger {
  Amount, Batch, Collection, Correction, Draw, Ledger, Percent, Pressing, Step, Tariff, Weights,
}
import ./scenes { crash, with_server }
import ./season { Season }

with scenarios

// ## One batch
// The amounts are tiny, so that steps often round, reach a limit or reuse a slip.

type Grower = Int where 0 <= it <= 1
type SlipNumber = Int where 0 <= it <= 3
type Milliliters = Int where 0 <= it <= 60
type Grams = Int where 1 <= it <= 400

type Action =
  | draw(SlipNumber, Grower, Milliliters)
  | draw_the_rest(SlipNumber, Grower)
  | void(SlipNumber)
  | collect(SlipNumber, Grower, Milliliters)
  | void_collection(SlipNumber, keep_closed: Bool)
  | correct_yield(Milliliters)
  | close
  | crash

type Actions = List<Action> where it.size <= 16

// Returns the batch's id.
fn Season.settle_pool(edit self, grams: [Grams; 2], pressed: Milliliters) -> Text {
  for at in 0..2 {
    expect @play(:deliver(copy @growers[at].id, :pooled)) == 201
    (delivery, accepted_kg) = (copy @books.deliveries[at].id, Amount.units(grams[at]))
    expect @play(:weigh(Weights { delivery, accepted_kg, rejected_kg: 0 })) == 200
  }

  expect @play(:load(@books.deliveries.map(delivery => delivery.id))) == 201
  id = copy @books.batches[0].id

  // An impossible yield is refused, and the pool then gets the most that it can have.
  most = grams[0] + grams[1]
  expect @play(:record_yield(id, Amount.units(pressed))) == if pressed <= most { 200 } else { 409 }
  if pressed > most { expect @play(:record_yield(id, Amount.units(most))) == 200 }
  tariff = Tariff { liters_per_100_kg: 2, cap_percent: 15, minimum_liters: 0 }
  expect @play(:set_tariff(tariff)) == 200
  expect @play(:settle(id)) == 200
  id
}

test "the server agrees with the ledger about one batch" (
  grams: [Grams; 2],
  pressed: Milliliters,
  actions: Actions,
) {
  set_time_limit(5m)
  with_server(() => {
    var playing = season.begin()
    (batch, growers) = (playing.settle_pool(grams, pressed), playing.growers.map(one => one.id))
    for action in actions {
      match action {
        :draw(slip, who, amount) => {
          _ = playing.play(draw_of("{slip}", batch, growers[who], Amount.units(amount)))
        }
        :draw_the_rest(slip, who) => {
          owed = playing.books.owed(playing.books.batch(batch), growers[who])
          _ = playing.play(draw_of("{slip}", batch, growers[who], owed))
        }
        :void(slip) => _ = playing.play(:void("{slip}"))
        :collect(slip, who, amount) =>
          _ = playing.play(collection_of("{slip}", growers[who], Amount.units(amount), none))
        :void_collection(slip, keep) => _ = playing.play(:void_collection("{slip}", keep))
        :correct_yield(amount) =>
          _ = playing.play(:correct(batch, Correction { yield_liters: Amount.units(amount) }))
        :close => _ = playing.play(:close(batch))
        :crash => crash()
      }

      playing.compare_balances()
    }
  })
}

fn draw_of(slip: Str, batch: Str, grower: Str, liters: Amount) -> Step {
  :draw(Draw { slip, batch, grower, liters, voided: none })
}

fn collection_of(slip: Str, grower: Str, liters: Amount, pressing: Pressing?) -> Step {
  :collect(Collection { slip, grower, liters, pressing })
}

// ## One collection from several batches
// A season seldom voids a collection that's partly in closed batches, so this tries just that.

// Returns the batch's id.
fn Season.settle_own(edit self, grower: Str, pressed: Amount) -> Text {
  expect @play(:deliver(grower, :own)) == 201
  delivery = copy @books.deliveries[@books.deliveries.size - 1].id
  expect @play(:weigh(Weights { delivery, accepted_kg: 100, rejected_kg: 0 })) == 200
  expect @play(:load([delivery])) == 201
  id = copy @books.batches[@books.batches.size - 1].id
  for step in [Step.record_yield(id, pressed), :settle(id)] { expect @play(step) == 200 }
  id
}

test "whichever batches are closed, a void can give back all that's in the open ones" {
  set_time_limit(5m)
  with_server(() => {
    var playing = season.begin()
    ann = copy playing.growers[0].id
    tariff = Tariff { liters_per_100_kg: 2, cap_percent: 15, minimum_liters: 0 }
    expect playing.play(:set_tariff(tariff)) == 200
    batches = [20, 30, 40].map(liters => playing.settle_own(ann, Amount(liters)))

    // This leaves the last batch owing a liter, which is drawn under another slip.
    expect playing.play(collection_of("1", ann, 83, none)) == 201
    expect playing.play(draw_of("2", batches[2], ann, 1)) == 201
    closed = batches.filter(_ => each(true, false))
    for id in closed { expect playing.play(:close(id)) == 200 }
    for keep_closed in [false, true, true] { _ = playing.play(:void_collection("1", keep_closed)) }
    for draw in playing.books.draws.filter(one => one.slip == "1") {
      expect (draw.voided is none) == closed.has(draw.batch)
    }

    playing.compare_everything()
  })
}

// ## A season
// Steps that were drawn blindly would seldom settle a batch, so these look at the ledger. Most are
// what the mill would do next, and the rest are likely to be refused.

fn pick<T: Copy + Owned>(edit rng: Rng, usual: [T], others: [T]) -> T? {
  rng.choice(if usual.is_empty() or rng.chance(0.15) { others } else { usual })
}

fn some_pressing(edit rng: Rng) -> Pressing {
  if rng.chance(0.3) { :own } else { :pooled }
}

// Some are the most that the batch can give, or a milliliter more.
fn some_yield(edit rng: Rng, books: Ledger, batch: Str) -> Amount {
  if rng.chance(0.3) { return books.accepted_kg(batch) + Amount.units(rng.below(2)) }
  Amount.units(rng.between(0, 90))
}

// Weights are often equal, so that shares tie.
fn some_weights(edit rng: Rng, delivery: Str) -> Weights {
  grams = if rng.chance(0.5) { 100 * rng.between(0, 4) } else { rng.between(1, 400) }
  Weights { delivery, accepted_kg: Amount.units(grams), rejected_kg: Amount.units(rng.below(50)) }
}

fn some_tariff(edit rng: Rng) -> Tariff {
  Tariff {
    liters_per_100_kg: Amount.units(rng.between(0, 6_000)),
    cap_percent: Percent.units(rng.between(0, 4_000)),
    minimum_liters: if rng.chance(0.3) { 0 } else { Amount.units(rng.between(1, 30)) },
  }
}

// Up to three deliveries, which can usually be pressed together in this batch.
fn some_fruit(edit rng: Rng, books: Ledger, batch: Str) -> List<Text>? {
  free =
    books.deliveries.filter(one => one.accepted_kg is not none and (one.batch else batch) == batch)
  first = try pick(edit rng, free, books.deliveries)
  alike = free.filter(one => {
    one.pressing == first.pressing and (one.pressing == :pooled or one.grower == first.grower)
  })

  var ids: List<Text> = [first.id]
  for _ in 0..2 {
    ids.push_unique((try pick(edit rng, alike, books.deliveries)).id)
  }

  ids
}

fn some_correction(edit rng: Rng, books: Ledger, batch: Str) -> Correction {
  var correction = Correction {}
  if rng.chance(0.4) { correction.deliveries = some_fruit(edit rng, books, batch) }
  if rng.chance(0.4) { correction.yield_liters = some_yield(edit rng, books, batch) }
  if rng.chance(0.4) { correction.tariff = some_tariff(edit rng) }
  fruit = correction.deliveries else books.fruit_in(batch).map(delivery => delivery.id)
  for delivery in books.deliveries {
    if rng.chance(if fruit.has(delivery.id) { 0.3 } else { 0.01 }) {
      correction.weights.push(some_weights(edit rng, delivery.id))
    }
  }

  correction
}

fn some_batch(edit rng: Rng, books: Ledger, status: Str) -> Batch? {
  pick(edit rng, books.batches.filter(batch => batch.status() == status), books.batches)
}

fn some_draw(edit rng: Rng, books: Ledger, growers: [Text]) -> Step? {
  if rng.chance(0.15) and rng.choice(books.draws) is some(earlier) {
    return draw_of(earlier.slip, earlier.batch, earlier.grower, earlier.liters)
  }

  batch = try some_batch(edit rng, books, "settled")
  grower = try pick(edit rng, growers.filter(one => books.owed(batch, one) > 0), growers)
  owed = books.owed(batch, grower).units
  milliliters = try rng.choice([owed, owed, owed, owed + 1, rng.between(0, owed)])
  draw_of("{rng.below(60)}", batch.id, grower, Amount.units(milliliters))
}

fn some_collection(edit rng: Rng, books: Ledger, growers: [Text]) -> Step? {
  if rng.chance(0.2) and rng.choice(books.collections) is some(earlier) {
    return collection_of(earlier.slip, earlier.grower, earlier.liters, earlier.pressing)
  }

  pressing = if rng.chance(0.4) { some(some_pressing(edit rng)) } else { none }
  grower = try growers.max_by(one => books.batches.count(batch => books.owed(batch, one) > 0))
  owed = books.owed_in_all(grower, pressing).units
  milliliters = try rng.choice([owed, owed + 1, rng.between(0, owed), rng.between(owed / 2, owed)])
  collection_of("{rng.below(60)}", grower, Amount.units(milliliters), pressing)
}

// Returns none if there's nothing yet for the step that it chose to act on.
fn some_step(edit rng: Rng, books: Ledger, growers: [Text]) -> Step? {
  unweighed = books.deliveries.filter(one => one.accepted_kg is none).map(one => one.id)
  delivery = pick(edit rng, unweighed, books.deliveries.map(one => one.id))
  match rng.below(33) {
    0..=3 => :deliver(try rng.choice(growers), some_pressing(edit rng))
    4 => :withdraw(try delivery)
    5 => :choose(try delivery, some_pressing(edit rng))
    6..=9 => :weigh(some_weights(edit rng, try delivery))
    10..=11 => :load(try some_fruit(edit rng, books, ""))
    12 => :remove((try rng.choice(books.batches)).id)
    13..=14 => {
      batch = try some_batch(edit rng, books, "loaded")
      :record_yield(batch.id, some_yield(edit rng, books, batch.id))
    }
    15 => :set_tariff(some_tariff(edit rng))
    16..=17 => :settle((try some_batch(edit rng, books, "pressed")).id)
    18..=22 => some_draw(edit rng, books, growers)
    23 => :void((try rng.choice(books.draws)).slip)
    24..=26 => {
      batch = try some_batch(edit rng, books, "settled")
      :correct(batch.id, some_correction(edit rng, books, batch.id))
    }
    27..=29 => some_collection(edit rng, books, growers)
    30..=31 => {
      several = books.collections.filter(one => one.parts.size > 1).map(one => one.slip)
      slip = try pick(edit rng, several, books.draws.map(draw => draw.slip))
      :void_collection(slip, rng.chance(0.5))
    }
    else => :close((try some_batch(edit rng, books, "settled")).id)
  }
}

const season_steps = 350

test "the server agrees with the ledger about a whole season" (seed: u64) {
  set_time_limit(5m)
  with_server(() => {
    var playing = season.begin(), rng = random.new(seed)
    growers = playing.growers.map(grower => grower.id)
    for at in 0..season_steps {
      step = some_step(edit rng, playing.books, growers) else continue
      status = playing.play(step)
      if status == 201 and step is :correct(_, _) { playing.compare_balances() }
      if at == season_steps * 2 / 3 { crash() }
    }

    playing.compare_everything()
  })
}

// The test above would still pass if its seasons stopped reaching anything of interest.
test "generated seasons take each kind of step, and are refused each that can be" {
  var seen = Set<Text>()
  for seed in 0..6 {
    var books = Ledger {}, rng = random.new(seed)
    for at in 0..season_steps {
      step = some_step(edit rng, books, ["ann", "bo", "cy"]) else continue
      status = books.apply(step, "{at}")
      seen.add("{"{step}".trim_prefix(":").cut('(').0} {status}")
      if step is :record_yield(id, liters) and books.batch(id).tariff is none {
        if liters == books.accepted_kg(id) { seen.add("the most oil {status}") }
        if liters > books.accepted_kg(id) { seen.add("too much oil {status}") }
      }

      if step is :correct(_, correction) and status == 201 {
        if correction.deliveries is not none { seen.add("new deliveries") }
        if not correction.weights.is_empty() { seen.add("new weights") }
        if correction.tariff is not none { seen.add("new tariff") }
      }
    }

    for collection in books.collections.filter(one => one.parts.size > 1) {
      seen.add(if collection.voided is none { "several parts" } else { "several parts voided" })
      if collection.pressing is not none { seen.add("several parts of one kind") }
    }

    for settled in books.batches.filter_map(batch => books.settlement(batch)) {
      (fee, minimum) = (settled.fee_liters, settled.tariff.minimum_liters)
      by_weight = settled.tariff.by_weight(settled.accepted_kg)
      if minimum == 0 { seen.add("no minimum") }
      if 0 < minimum < fee { seen.add("more than the minimum") }
      if by_weight < fee == minimum { seen.add("the minimum") }
      if by_weight < fee < minimum { seen.add("a capped minimum") }
    }

    anns = books.batches.filter(batch => books.fruit_in(batch.id).any(one => one.grower == "ann"))
    if Set.of(anns.filter_map(batch => batch.tariff?.cap_percent.units)).size > 1 {
      seen.add("one grower under two tariffs")
    }
  }

  for wanted in [
    "deliver 201",
    "withdraw 204",
    "withdraw 409",
    "choose 200",
    "choose 409",
    "weigh 200",
    "weigh 409",
    "load 201",
    "load 409",
    "remove 204",
    "remove 409",
    "record_yield 200",
    "record_yield 409",
    "set_tariff 200",
    "settle 200",
    "settle 409",
    "draw 201",
    "draw 200",
    "draw 409",
    "void 200",
    "void 409",
    "collect 201",
    "collect 200",
    "collect 409",
    "void_collection 200",
    "void_collection 404",
    "void_collection 409",
    "correct 201",
    "correct 409",
    "close 200",
    "close 409",
    "the most oil 200",
    "too much oil 409",
    "new deliveries",
    "new weights",
    "new tariff",
    "one grower under two tariffs",
    "no minimum",
    "more than the minimum",
    "the minimum",
    "a capped minimum",
    "several parts",
    "several parts voided",
    "several parts of one kind",
  ] {
    expect seen.has(wanted)
  }
}
