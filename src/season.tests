// Plays a season's steps on the real server and on the plain ledger, and compares what they show.
import json { Json }
import server/scenarios { Reply }
import ./ledger {
  Amount, Collection, Correction, Delivery, Draw, Ledger, Pressing, Settlement, Step, Tariff,
  Weights,
}
import ./scenes { Mill, Person, joined, open_mill, with_server }

pub data Season { mill: Mill, growers: List<Person>, books: Ledger = Ledger {} }

pub fn begin() -> Season {
  Season { mill: open_mill(), growers: [joined("ann"), joined("bo"), joined("cy")] }
}

// Takes a step in both, expects the same status from each, and returns it.
pub fn Season.play(edit self, step: Step) -> Int {
  reply = @send(step)
  creates = reply.status() == 201 and step is :deliver(_, _) | :load(_)
  expected = @books.apply(step, if creates { reply.text_at("id") } else { "none" })
  expect (step, reply.status()) == (step, expected)
  if expected < 300 and step is :collect(Collection { slip, .. }) | :void_collection(slip, _) {
    expect json.decode<Collection>(reply.body) == @books.collection(slip)
  }

  expected
}

fn Season.grower(self, id: Str) -> Person {
  @growers.first_where(grower => grower.id == id) else panic("steps only name these growers")
}

fn Season.grower_of(self, delivery: Str) -> Person { @grower(@books.delivery(delivery).grower) }

fn Season.send(self, step: Step) -> Reply {
  (operator, manager) = (@mill.operator, @mill.manager)
  match step {
    :deliver(grower, pressing) => @grower(grower).client.post("/deliveries", choice(pressing))
    :withdraw(id) => @grower_of(id).client.delete("/deliveries/{id}")
    :choose(id, pressing) =>
      @grower_of(id).client.put("/deliveries/{id}/pressing", choice(pressing))
    :weigh(weights) => operator.client.put(
      "/deliveries/{weights.delivery}/weight",
      "\{\"accepted_kg\":{weights.accepted_kg},\"rejected_kg\":{weights.rejected_kg}}",
    )
    :load(deliveries) => operator.batch(deliveries)
    :remove(id) => operator.client.delete("/batches/{id}")
    :record_yield(id, liters) => operator.record_yield(id, "{liters}")
    :set_tariff(tariff) => manager.client.put("/tariff", json.encode(tariff))
    :settle(id) => manager.settle(id)
    :draw(draw) => operator.till_for(draw.slip, "{draw.batch}-{draw.grower}-{draw.liters}")
      .draw(draw.batch, draw.slip, @grower(draw.grower), "{draw.liters}")
    :void(slip) => manager.void(slip)
    :collect(Collection { slip, grower, liters, pressing, .. }) => {
      kind = pressing?.name else ""
      till = operator.till_for(slip, "{kind}-{grower}-{liters}")
      till.collect(slip, @grower(grower), "{liters}", kind)
    }
    :void_collection(slip, keep_closed) => manager.void_collection(slip, "{keep_closed}")
    :correct(id, correction) =>
      manager.client.post("/batches/{id}/corrections", json.encode(correction))
    :close(id) => manager.close(id)
  }
}

// About half of the slips are sent under an idempotency key, which should make no difference.
fn Person.till_for(self, slip: Str, details: Str) -> Person {
  if slip[slip.size - 1] % 2 == 0 { return self }
  @with_key("{slip}-{details}")
}

fn choice(pressing: Pressing) -> Text { json.object().put("pressing", pressing.name).finish() }

// Reads a whole list, in pages that are small enough for a season to need several.
fn Person.list<T: Json + Owned + Copy>(self, path: Str) -> List<T> {
  var items = List<T>(), from = ""
  loop {
    page = @client.get("{path}{if path.contains("?") { "&" } else { "?" }}limit=4&from={from}")
    items.append(json.decode<List<T>>(page.json_at("items")))
    if page.json_at("next") == "null" { return items }
    from = page.text_at("next")
  }
}

data Balance is Json {
  batch: Text,
  pressing: Pressing,
  status: Text,
  tariff: Tariff,
  accepted_kg: Amount,
  entitled_liters: Amount,
  drawn_liters: Amount,
  owed_liters: Amount,
  yield_liters: Amount?,
  fee_liters: Amount?,
}

fn balances_of(books: Ledger, grower: Str) -> List<Balance> {
  books.batches.filter_map(batch => {
    settled = try books.settlement(batch)
    share = try settled.shares.first_where(one => one.grower == grower)
    pressing = books.fruit_in(batch.id)[0].pressing
    Balance {
      batch: batch.id,
      pressing,
      status: batch.status(),
      tariff: settled.tariff,
      accepted_kg: share.accepted_kg,
      entitled_liters: share.entitled_liters,
      drawn_liters: books.drawn(batch.id, grower),
      owed_liters: books.owed(batch, grower),
      yield_liters: if pressing == :own { settled.yield_liters } else { none },
      fee_liters: if pressing == :own { settled.fee_liters } else { none },
    }
  })
}

pub fn Season.compare_balances(self) {
  for grower in @growers {
    expect grower.list<Balance>("/balances") == balances_of(@books, grower.id)
  }

  @compare_totals()
}

data Account is Json {
  grower: Text,
  accepted_kg: Amount,
  entitled_liters: Amount,
  drawn_liters: Amount,
  owed_liters: Amount,
  owed_own_liters: Amount,
  owed_pooled_liters: Amount,
}

data Stock is Json {
  yield_liters: Amount,
  fee_liters: Amount,
  drawn_liters: Amount,
  owed_liters: Amount,
  unsettled_liters: Amount,
}

data Owed is Json { grower: Text, owed_liters: Amount }

fn Season.compare_totals(self) {
  for grower in @growers {
    balances = balances_of(@books, grower.id)
    expect json.decode<Account>(grower.client.get("/account").body) == Account {
      grower: grower.id,
      accepted_kg: balances.sum(balance => balance.accepted_kg),
      entitled_liters: balances.sum(balance => balance.entitled_liters),
      drawn_liters: balances.sum(balance => balance.drawn_liters),
      owed_liters: @books.owed_in_all(grower.id),
      owed_own_liters: @books.owed_in_all(grower.id, :own),
      owed_pooled_liters: @books.owed_in_all(grower.id, :pooled),
    }
  }

  owed = @growers.map(one => Owed { grower: one.id, owed_liters: @books.owed_in_all(one.id) })
  expect @mill.operator.list<Owed>("/stock/owed") == owed.filter(one => one.owed_liters > 0)

  settlements = @books.batches.filter_map(batch => @books.settlement(batch))
  unsettled = @books.batches.filter(batch => batch.tariff is none)
  stock = json.decode<Stock>(@mill.operator.client.get("/stock").body)
  expect stock.yield_liters == stock.fee_liters + stock.drawn_liters + stock.owed_liters
  expect stock == Stock {
    yield_liters: settlements.sum(settled => settled.yield_liters),
    fee_liters: settlements.sum(settled => settled.fee_liters),
    drawn_liters: @books.draws.filter(draw => draw.voided is none).sum(draw => draw.liters),
    owed_liters: owed.sum(one => one.owed_liters),
    unsettled_liters: unsettled.sum(batch => batch.pressed else 0),
  }
}

// Compares all that a grower or an operator can read.
pub fn Season.compare_everything(self) {
  tariff = @growers[0].client.get("/tariff")
  expect (if tariff.status() == 404 { none } else { some(json.decode<Tariff>(tariff.body)) })
    == @books.tariff
  expect @mill.operator.list<Delivery>("/deliveries") == @books.deliveries
  @compare_balances()
  for grower in @growers { @compare_grower(grower) }
  for collection in @books.collections {
    shown = @grower(collection.grower).client.get("/collections/{collection.slip}")
    expect json.decode<Collection>(shown.body) == collection
  }

  @compare_batches()
  @compare_filters()
}

data Listed is Json { id: Text, status: Text }

fn Season.compare_filters(self) {
  (staff, ann) = (@mill.operator, @growers[0])
  for status in ["unweighed", "rejected", "accepted", "batched"] {
    fruit = @books.deliveries.filter(delivery => delivery.status() == status)
    expect staff.list<Listed>("/deliveries?status={status}")
      == fruit.map(delivery => Listed { id: delivery.id, status })
    expect ann.list<Delivery>("/deliveries?status={status}")
      == fruit.filter(delivery => delivery.grower == ann.id)
  }

  for status in ["loaded", "pressed", "settled", "closed"] {
    batches = @books.batches.filter(batch => batch.status() == status)
    expect staff.list<Listed>("/batches?status={status}")
      == batches.map(batch => Listed { id: batch.id, status })
  }
}

// Draws in the same millisecond can be listed in either order.
fn by_slip(draws: [Draw]) -> List<Draw> { draws.sorted_by(draw => draw.slip[..]) }

fn Season.compare_grower(self, grower: Person) {
  fruit = @books.deliveries.filter(delivery => delivery.grower == grower.id)
  draws = by_slip(@books.draws.filter(draw => draw.grower == grower.id))
  expect grower.list<Delivery>("/deliveries") == fruit
  expect by_slip(grower.list<Draw>("/draws")) == draws

  (staff, theirs) = (@mill.operator, "?grower={grower.id}")
  expect staff.list<Delivery>("/deliveries{theirs}") == fruit
  expect by_slip(staff.list<Draw>("/draws{theirs}")) == draws
  expect staff.list<Balance>("/balances{theirs}") == balances_of(@books, grower.id)
}

data Summary is Json { id: Text, pressing: Pressing, status: Text, yield_liters: Amount? }
data Details is Json { deliveries: List<Text>, settlement: Settlement? }
data Drawn is Json { grower: Text, drawn_liters: Amount }
data Corrected is Json { replaced: Settlement }

fn Season.compare_batches(self) {
  staff = @mill.operator
  expect staff.list<Summary>("/batches") == @books.batches.map(batch => Summary {
    id: batch.id,
    pressing: @books.fruit_in(batch.id)[0].pressing,
    status: batch.status(),
    yield_liters: batch.pressed,
  })

  for batch in @books.batches {
    path = "/batches/{batch.id}"
    shown = staff.client.get(path)
    expect json.decode<Details>(shown.body) == Details {
      deliveries: @books.fruit_in(batch.id).map(delivery => delivery.id),
      settlement: @books.settlement(batch),
    }

    if batch.tariff is not none {
      for share in json.decode<List<Drawn>>(shown.json_at("settlement.shares")) {
        expect share.drawn_liters == @books.drawn(batch.id, share.grower)
      }
    }

    expect by_slip(staff.list<Draw>("{path}/draws"))
      == by_slip(@books.draws.filter(draw => draw.batch == batch.id))
    expect staff.list<Corrected>("{path}/corrections").map(one => one.replaced) == batch.replaced
  }
}

test "a season with a grower in three batches, two tariffs and corrections" with scenarios {
  with_server(() => {
    var season = begin()
    [ann, bo, cy] = season.growers.map(grower => grower.id) else panic("there are three")
    for at, grower in [ann, bo, ann, cy, ann] {
      expect season.play(:deliver(grower, if at == 2 { :own } else { :pooled })) == 201
    }

    fruit = season.books.deliveries.map(delivery => delivery.id)
    for at, delivery in fruit {
      weights = Weights { delivery, accepted_kg: Amount.units(70_001 * (at + 1)), rejected_kg: 3 }
      expect season.play(:weigh(weights)) == 200
    }

    (first, second) = (
      Tariff { liters_per_100_kg: 2, cap_percent: 15, minimum_liters: 0 },
      Tariff { liters_per_100_kg: 3.5, cap_percent: 10, minimum_liters: 0 },
    )
    for (ids, tariff) in [(fruit[0..2], first), (fruit[2..3], second), (fruit[3..5], second)] {
      expect season.play(:load(copy ids)) == 201
      id = copy season.books.batches[season.books.batches.size - 1].id
      for step in [Step.record_yield(id, 50), :set_tariff(tariff), :settle(id)] {
        expect season.play(step) == 200
      }

      expect season.play(:draw(Draw { slip: id, batch: id, grower: ann, liters: 7, voided: none }))
        == 201
    }

    season.compare_everything()

    // Cy's fruit was really in the first pool, where Bo's was also misread.
    batches = season.books.batches.map(batch => batch.id)
    misread = Weights { delivery: fruit[1], accepted_kg: 20, rejected_kg: 120 }
    moved_in = Correction { deliveries: [fruit[0], fruit[1], fruit[3]], weights: [misread] }
    expect season.play(:correct(batches[0], moved_in)) == 409
    expect season.play(:correct(batches[2], Correction { deliveries: [fruit[4]] })) == 201
    expect season.play(:correct(batches[0], moved_in)) == 201
    expect season.play(:correct(batches[1], Correction { tariff: first })) == 201
    season.compare_everything()
  })
}
