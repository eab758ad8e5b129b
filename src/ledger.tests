// A plain ledger of a whole season, for model.tests. It's written from README.md and NOTES.md, and
// calls none of the server's code. It keeps no totals, and divides a batch afresh whenever it's
// asked. Its records have the fields of the replies that they're compared with.
import json { Json }

pub type Amount = Decimal(3)  // kilograms or liters
pub type Percent = Decimal(2)
pub type Pressing = own | pooled

pub data Tariff is Json { liters_per_100_kg: Amount, cap_percent: Percent, minimum_liters: Amount }

pub data Delivery is Json {
  id: Text,
  grower: Text,
  pressing: Pressing,
  accepted_kg: Amount? = none,
  rejected_kg: Amount? = none,
  batch: Text? = none,
}

pub data Share { grower: Text, accepted_kg: Amount, entitled_liters: Amount }

pub data Settlement is Json {
  accepted_kg: Amount,
  yield_liters: Amount,
  tariff: Tariff,
  fee_liters: Amount,
  shares: List<Share>,
}

// It has a tariff once it's settled.
pub data Batch {
  id: Text,
  pressed: Amount? = none,
  tariff: Tariff? = none,
  is_closed: Bool = false,
  replaced: List<Settlement> = [],
}

pub data Voiding { reason: Text }
pub data Draw is Json { slip: Text, batch: Text, grower: Text, liters: Amount, voided: Voiding? }
pub data Part { batch: Text, liters: Amount, voided: Bool }

// A step's has no parts yet.
pub data Collection is Json {
  slip: Text,
  grower: Text,
  liters: Amount,
  pressing: Pressing?,
  parts: List<Part> = [],
  voided: Voiding? = none,
}

pub data Weights { delivery: Text, accepted_kg: Amount, rejected_kg: Amount }

pub data Correction is Json {
  reason: Text = "a misreading",
  deliveries: List<Text>? = none,
  weights: List<Weights> = [],
  yield_liters: Amount? = none,
  tariff: Tariff? = none,
}

pub type Step =
  | deliver(grower: Text, pressing: Pressing)
  | withdraw(delivery: Text)
  | choose(delivery: Text, pressing: Pressing)
  | weigh(Weights)
  | load(deliveries: List<Text>)
  | remove(batch: Text)
  | record_yield(batch: Text, liters: Amount)
  | set_tariff(Tariff)
  | settle(batch: Text)
  | draw(Draw)
  | void(slip: Text)
  | collect(Collection)
  | void_collection(slip: Text, keep_closed: Bool)
  | correct(batch: Text, correction: Correction)
  | close(batch: Text)

pub data Ledger {
  tariff: Tariff? = none,
  deliveries: List<Delivery> = [],  // oldest first
  batches: List<Batch> = [],
  draws: List<Draw> = [],  // including the collections' parts
  collections: List<Collection> = [],
}

// ## What follows from the records

pub fn Delivery.status(self) -> Text {
  if @batch is not none { return "batched" }
  accepted = @accepted_kg else return "unweighed"
  if accepted == 0 { "rejected" } else { "accepted" }
}

pub fn Batch.status(self) -> Text {
  if @is_closed { return "closed" }
  if @tariff is not none { return "settled" }
  if @pressed is not none { "pressed" } else { "loaded" }
}

pub fn Ledger.fruit_in(self, batch: Str) -> List<Delivery> {
  @deliveries.filter(delivery => delivery.batch == batch)
}

fn weight_of(fruit: [Delivery]) -> Amount { fruit.sum(delivery => delivery.accepted_kg else 0) }

pub fn Ledger.accepted_kg(self, batch: Str) -> Amount { weight_of(@fruit_in(batch)) }

pub fn Ledger.has_impossible_yield(self, batch: Str) -> Bool {
  (@batch(batch).pressed else 0) > @accepted_kg(batch)
}

pub fn Tariff.by_weight(self, kg: Amount) -> Amount {
  Amount.units(kg.units * @liters_per_100_kg.units / 100_000)
}

fn Tariff.cap(self, pressed: Amount) -> Amount {
  Amount.units(pressed.units * @cap_percent.units / 10_000)
}

pub fn Ledger.settlement(self, batch: Batch) -> Settlement? {
  (tariff, pressed, fruit) = (try batch.tariff, try batch.pressed, @fruit_in(batch.id))
  whole = weight_of(fruit)
  var fee = tariff.by_weight(whole)
  if fee < tariff.minimum_liters { fee = tariff.minimum_liters }
  if fee > tariff.cap(pressed) { fee = tariff.cap(pressed) }
  left = (pressed - fee).units

  var growers = List<Text>()
  for delivery in fruit { growers.push_unique(delivery.grower) }
  var shares = growers.map(grower => {
    weight = weight_of(fruit.filter(delivery => delivery.grower == grower))
    rounded_down = Amount.units(left * weight.units / whole.units)
    Share { grower, accepted_kg: weight, entitled_liters: rounded_down }
  })

  // The sort is stable, so a tie goes to whoever delivered first.
  by_loss = List
    .filled_by(shares.size, at => at)
    .sorted_by(at => -(left * shares[at].accepted_kg.units % whole.units))
  spare = left - shares.sum(share => share.entitled_liters.units)
  for at in by_loss[..spare] { shares[at].entitled_liters += 0.001 }

  Settlement { accepted_kg: whole, yield_liters: pressed, tariff, fee_liters: fee, shares }
}

pub fn Ledger.drawn(self, batch: Str, grower: Str) -> Amount {
  @draws
    .filter(draw => draw.batch == batch and draw.grower == grower and draw.voided is none)
    .sum(draw => draw.liters)
}

pub fn Ledger.owed(self, batch: Batch, grower: Str) -> Amount {
  shares = @settlement(batch)?.shares else []
  entitled = shares.first_where(share => share.grower == grower)?.entitled_liters else 0
  entitled - @drawn(batch.id, grower)
}

pub fn Ledger.batches_of(self, pressing: Pressing?) -> List<Batch> {
  @batches.filter(batch => pressing is none or @fruit_in(batch.id)[0].pressing == pressing)
}

pub fn Ledger.owed_in_all(self, grower: Str, pressing: Pressing? = none) -> Amount {
  @batches_of(pressing).sum(batch => @owed(batch, grower))
}

pub fn Ledger.collection(self, slip: Str) -> Collection? {
  @collections.first_where(collection => collection.slip == slip)
}

pub fn Ledger.batch(self, id: Str) -> edit Batch {
  @batches.first_where(batch => batch.id == id) else panic("steps only name batches that exist")
}

pub fn Ledger.delivery(self, id: Str) -> edit Delivery {
  @deliveries.first_where(delivery => delivery.id == id) else panic("nor other deliveries")
}

// ## Steps

// Takes a step, and returns the status that the server should send. `new_id` is for whatever it
// creates. A step is tried on a copy, and refused if that leaves the books unsound.
pub fn Ledger.apply(edit self, step: Step, new_id: Str) -> Int {
  var tried = copy self
  status = tried.attempt(step, new_id)
  if status >= 400 { return status }
  if not tried.is_sound() { return 409 }
  self = tried
  status
}

// Each batch has only accepted fruit, pressed as its grower asked, and nobody is overdrawn.
fn Ledger.is_sound(self) -> Bool {
  is_pressed_as_asked = @deliveries.all(delivery => {
    batch = delivery.batch else return true
    (delivery.accepted_kg else 0) > 0 and @fruit_in(batch).all(other => match delivery.pressing {
      :pooled => other.pressing == :pooled
      :own => other.grower == delivery.grower
    })
  })

  is_pressed_as_asked and @draws.all(draw => @owed(@batch(draw.batch), draw.grower) >= 0)
}

fn Ledger.attempt(edit self, step: Step, new_id: Str) -> Int {
  match step {
    :deliver(grower, pressing) => {
      @deliveries.push(Delivery { id: new_id, grower, pressing })
      201
    }
    :withdraw(id) => {
      if @delivery(id).accepted_kg is not none { return 409 }
      @deliveries.retain(delivery => delivery.id != id)
      204
    }
    :choose(id, pressing) => {
      if @delivery(id).batch is not none { return 409 }
      @delivery(id).pressing = pressing
      200
    }
    :weigh(weights) => {
      if @delivery(weights.delivery).batch is some(id) and @is_settled(id) { return 409 }
      @weigh(weights)
      200
    }
    :load(deliveries) => {
      @batches.push(Batch { id: new_id })
      if @load(new_id, deliveries) { 201 } else { 409 }
    }
    :remove(id) => {
      if @is_settled(id) { return 409 }
      _ = @load(id, [])
      @batches.retain(batch => batch.id != id)
      204
    }
    :record_yield(id, liters) => {
      if @is_settled(id) { return 409 }
      @batch(id).pressed = liters
      if @has_impossible_yield(id) { 409 } else { 200 }
    }
    :set_tariff(tariff) => {
      @tariff = tariff
      200
    }
    :settle(id) => {
      if @batch(id).status() != "pressed" or @has_impossible_yield(id) { return 409 }
      tariff = @tariff else return 409
      @batch(id).tariff = tariff
      200
    }
    :draw(draw) => @draw(draw)
    :void(slip) => @void(slip)
    :collect(asked) => @collect(asked)
    :void_collection(slip, keep_closed) => @void_collection(slip, keep_closed)
    :correct(id, correction) => @correct(id, correction)
    :close(id) => {
      if not @is_open(id) { return 409 }
      if @fruit_in(id).any(delivery => @owed(@batch(id), delivery.grower) != 0) { return 409 }
      @batch(id).is_closed = true
      200
    }
  }
}

fn Ledger.is_settled(self, batch: Str) -> Bool { @batch(batch).tariff is not none }
fn Ledger.is_open(self, batch: Str) -> Bool { @batch(batch).status() == "settled" }

fn Ledger.weigh(edit self, weights: Weights) {
  edit delivery = @delivery(weights.delivery)
  delivery.accepted_kg = weights.accepted_kg
  delivery.rejected_kg = weights.rejected_kg
}

// Makes these the batch's deliveries. Returns false if one is in another batch.
fn Ledger.load(edit self, batch: Str, ids: [Text]) -> Bool {
  for edit delivery in @deliveries {
    if delivery.batch == batch { delivery.batch = none }
    if not ids.has(delivery.id) { continue }
    if delivery.batch is not none { return false }
    delivery.batch = batch
  }

  true
}

fn Ledger.draw(edit self, draw: Draw) -> Int {
  if draw.liters == 0 { return 400 }
  if @collection(draw.slip) is not none { return 409 }
  if @draws.has(draw) { return 200 }
  if @draws.any(earlier => earlier.slip == draw.slip) or not @is_open(draw.batch) { return 409 }
  @draws.push(draw)
  201
}

fn Ledger.void(edit self, slip: Str) -> Int {
  if @collection(slip) is not none { return 409 }
  at = @draws.find_where(draw => draw.slip == slip) else return 404
  if @draws[at].voided is not none or not @is_open(@draws[at].batch) { return 409 }
  @draws[at].voided = Voiding { reason: "a typing mistake" }
  200
}

fn Ledger.collect(edit self, asked: Collection) -> Int {
  Collection { slip, grower, liters, pressing, .. } = asked
  if liters == 0 { return 400 }
  if @collections.any(earlier => Collection { ..earlier, parts: [] } == asked) { return 200 }
  if @draws.any(draw => draw.slip == slip) or liters > @owed_in_all(grower, pressing) { return 409 }
  var parts = List<Part>()
  for batch in @batches_of(pressing) {
    part = min(@owed(batch, grower), liters - parts.sum(earlier => earlier.liters))
    if part == 0 { continue }
    parts.push(Part { batch: batch.id, liters: part, voided: false })
    @draws.push(Draw { slip, batch: batch.id, grower, liters: part, voided: none })
  }

  @collections.push(Collection { ..asked, parts })
  201
}

fn Ledger.void_collection(edit self, slip: Str, keep_closed: Bool) -> Int {
  was = @collection(slip) else return 404
  open = was.parts.map(part => part.batch).filter(batch => not @batch(batch).is_closed)
  if was.voided is not none or open.is_empty() { return 409 }
  if open.size < was.parts.size and not keep_closed { return 409 }
  voiding = Voiding { reason: "a typing mistake" }
  for edit collection in @collections {
    if collection.slip != slip { continue }
    collection.voided = voiding
    for edit part in collection.parts { part.voided = open.has(part.batch) }
  }

  for edit draw in @draws {
    if draw.slip == slip and open.has(draw.batch) { draw.voided = voiding }
  }

  200
}

fn Ledger.correct(edit self, id: Str, correction: Correction) -> Int {
  if correction == Correction {} { return 400 }
  if not @is_open(id) { return 409 }
  replaced = @settlement(@batch(id)) else panic("it's settled")
  if correction.deliveries is some(ids) {
    if ids.any(one => (@delivery(one).accepted_kg else 0) == 0) or not @load(id, ids) { return 409 }
  }

  for weights in correction.weights {
    if @delivery(weights.delivery).batch != id { return 409 }
    @weigh(weights)
  }

  edit batch = @batch(id)
  batch.pressed = correction.yield_liters else replaced.yield_liters
  batch.tariff = correction.tariff else replaced.tariff
  batch.replaced.push(replaced)
  if @has_impossible_yield(id) { 409 } else { 201 }
}

// ## The ledger itself, against figures that were worked out by hand

test "the ledger takes a capped fee, and gives a spare milliliter to the earlier of a tie" {
  fruit = ["bo", "ann"].map(grower => {
    Delivery { id: grower, grower, pressing: :pooled, accepted_kg: 500, batch: "b" }
  })

  tariff = Tariff { liters_per_100_kg: 2, cap_percent: 15, minimum_liters: 0 }
  batch = Batch { id: "b", pressed: 100.001, tariff }
  ledger = Ledger { deliveries: fruit, batches: [batch] }
  expect ledger.settlement(batch)?.fee_liters == 15
  expect ledger.owed(batch, "bo") == 42.501 and ledger.owed(batch, "ann") == 42.5
}

test "the ledger charges the minimum in place of a lower fee, up to the cap" {
  tariff = Tariff { liters_per_100_kg: 2, cap_percent: 15, minimum_liters: 5 }
  cases: List<(Amount, Amount, Amount)> = [(200, 40, 5), (251, 45, 5.02), (200, 20, 3)]
  for (accepted_kg, pressed, fee) in cases {
    fruit = Delivery { id: "d", grower: "ann", pressing: :own, accepted_kg, batch: "b" }
    batch = Batch { id: "b", pressed, tariff }
    expect Ledger { deliveries: [fruit], batches: [batch] }.settlement(batch)?.fee_liters == fee
  }
}
