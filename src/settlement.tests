const usual = Tariff { liters_per_100_kg: 2, cap_percent: 15 }
const at_least_5 = Tariff { ..usual, minimum_liters: 5 }
const free = Tariff { liters_per_100_kg: 0, cap_percent: 0 }

fn load(grower: Str, weight: LoadKg) -> Load { Load { grower, weight } }

fn Settlement.oils(self) -> List<Oil> { @shares.values().map(share => share.oil) }

test "the fee goes by weight, and the rest is divided by weight" {
  settled = divide([load("ann", 600), load("bo", 400)], 180, usual)
  expect settled.fee == 20 and settled.oils() == [96, 64]
  expect settled.oil_for("bo") == 64 and settled.oil_for("cy") == 0
}

test "a poor yield pays only the cap, rounded down" {
  loads = [load("ann", 1_000)]
  expect divide(loads, 100, usual).fee == 15
  expect divide(loads, 0.013, usual).fee == 0.001
  expect divide(loads, 0.006, usual).fee == 0
  expect divide(loads, 0, usual).oils() == [0]
}

test "the minimum takes the place of a lower fee by weight, and adds nothing to a higher one" {
  expect divide([load("ann", 249.999)], 45, at_least_5).fee == 5
  expect divide([load("ann", 250)], 45, at_least_5).fee == 5
  expect divide([load("ann", 250.05)], 45, at_least_5).fee == 5.001
  expect divide([load("ann", 200)], 45, Tariff { ..at_least_5, liters_per_100_kg: 0 }).fee == 5
}

test "the cap holds against the minimum" {
  loads = [load("ann", 200)]
  expect divide(loads, 33.334, at_least_5).fee == 5
  expect divide(loads, 33.333, at_least_5).fee == 4.999
  expect divide(loads, 20, at_least_5).fee == 3
  expect divide(loads, 0, at_least_5).fee == 0
  expect divide(loads, 40, Tariff { ..at_least_5, cap_percent: 0 }).oils() == [40]
  expect divide(loads, 4, Tariff { ..at_least_5, cap_percent: 100 }).oils() == [0]
}

test "a spare milliliter goes to the largest remainder, and a tie to the earlier load" {
  expect divide([load("ann", 1), load("bo", 2)], 1, free).oils() == [0.333, 0.667]
  tied = divide([load("cy", 5), load("ann", 5), load("bo", 5)], 1, free)
  expect tied.oil_for("cy") == 0.334 and tied.oil_for("ann") == 0.333
}

test "splitting a delivery in two changes nothing" {
  whole = divide([load("ann", 1), load("bo", 2)], 0.002, free)
  expect divide([load("ann", 1), load("bo", 1), load("bo", 1)], 0.002, free) == whole
}

test "the largest batch doesn't overflow" {
  loads = List.filled_by(max_loads, i => load("{i}", 100_000))
  settled = divide(loads, 100_000_000, Tariff { liters_per_100_kg: 100, cap_percent: 99.99 })
  expect settled.fee == 99_990_000 and settled.oils().all(oil => oil == 10)
}

type Grower = ann | bo | cy | di
type Brought = List<(Grower, LoadKg)> where it.size <= 12

// The rounding rule in README.md's words, one milliliter at a time.
fn plain_shares(weights: [i128], oil: i128) -> List<i128> {
  whole = weights.sum()
  var shares = weights.map(weight => oil * weight / whole)
  while shares.sum() < oil {
    var most = 0
    for at in 1..weights.size {
      lost = oil * weights[at] - shares[at] * whole
      if lost > oil * weights[most] - shares[most] * whole { most = at }
    }

    shares[most] += 1
  }

  shares
}

test "shares follow the rounding rule" (brought: Brought, pressed: Oil, tariff: Tariff) {
  loads = brought.filter(((_, weight)) => weight > 0).map(((who, weight)) => load(who.name, weight))
  if loads.is_empty() { return }

  var growers = List<Text>()
  for one in loads { growers.push_unique(one.grower) }
  weights = growers.map(grower => {
    i128(loads.filter(one => one.grower == grower).sum(one => one.weight.units))
  })

  settled = divide(loads, pressed, tariff)
  expect growers.map(grower => i128(settled.oil_for(grower).units))
    == plain_shares(weights, pressed.units - settled.fee.units)
}
