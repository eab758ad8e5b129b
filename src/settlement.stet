// How a batch's oil is divided between the mill and the growers. Nothing here uses stored data.
// Proofs count in `units`: grams, milliliters, and hundredths of a percent.
import json { Json }
import server/store
import ./units { BatchKg, Kg, Liters, LoadKg, Oil, max_loads }

pub type FeeRate = Liters where 0 <= it <= 100
pub type Percent = Decimal(2) where 0 <= it <= 100
pub type MinimumFee = Liters where 0 <= it <= 1_000

pub data Tariff is Json {
  liters_per_100_kg: FeeRate,
  cap_percent: Percent,            // the most of a batch's yield that the mill may take
  minimum_liters: MinimumFee = 0,  // for a whole batch
}

// The fee by weight or the minimum, whichever is more, but never more than the cap. The fee by
// weight and the cap are rounded down, in the growers' favor.
fn Tariff.fee(self, weight: BatchKg, pressed: Oil) -> Oil {
  by_weight = weight.units * @liters_per_100_kg.units / 100_000
  cap = pressed.units * @cap_percent.units / 10_000
  Liters.units(min(max(by_weight, @minimum_liters.units), cap))
}

// The accepted weight of one delivery.
pub data Load { grower: Text, weight: LoadKg } where weight > 0

// One grower's part of a batch: the weight of all their loads, and the oil that they get for it.
pub data Share { weight: BatchKg, oil: Oil }

pub type Settlement {
  pub readonly weight: BatchKg,
  pub readonly pressed: Oil,
  pub readonly tariff: Tariff,
  pub readonly fee: Oil,
  pub readonly shares: Map<Text, Share>,  // by grower
}
  // No oil is lost or made up.
  claim @fee.units + @shares.values().sum(share => share.oil.units) == @pressed.units

  // The fee never exceeds the cap.
  claim @fee.units * 10_000 <= @pressed.units * @tariff.cap_percent.units

pub Settlement is store.Row
pub Settlement is Equal

// Takes the fee, and divides the rest by weight, by the largest remainder method. Each share is
// rounded down to the milliliter, and the few that are left go to the shares that lost the most.
// A tie goes to the grower whose first load is earlier in `loads`.
pub fn divide(loads: [Load], pressed: Oil, tariff: Tariff) -> Settlement {
  require 1 <= loads.size <= max_loads
  claim result.pressed == pressed and result.tariff == tariff
  claim result.weight.units == loads.sum(load => load.weight.units)

  // The mill takes no more than its rate or its minimum, and another milliliter would be over both
  // of those, or over the cap.
  claim is_chargeable(result.fee.units, result.weight, tariff)
  claim not is_chargeable(result.fee.units + 1, result.weight, tariff)
    or (result.fee.units + 1) * 10_000 > pressed.units * tariff.cap_percent.units

  // Everyone who brought fruit has a share, which counts all of their fruit and nobody else's.
  claim every load in loads { result.shares.has(load.grower) }
  claim every grower: Text {
    (result.shares.get(grower)?.weight.units else 0) == weight_of(loads, grower)
  }

  // Nobody is a whole milliliter above or below their exact proportion.
  claim every _, share in result.shares {
    is_fair(share, pressed.units - result.fee.units, result.weight.units)
  }

  weights = weights_by_grower(loads)
  weight = loads.sum(load => Kg(load.weight))
  fee = tariff.fee(weight, pressed)
  Settlement { weight, pressed, tariff, fee, shares: share_out(pressed - fee, weights) }
}

// A batch whose fee by weight reaches the minimum, as every batch does if that's 0, is divided as
// if there were no minimum.
pub proof fn reached_minimum_changes_nothing(loads: [Load], pressed: Oil, tariff: Tariff) {
  require 1 <= loads.size <= max_loads
  require tariff.minimum_liters.units * 100_000
    <= loads.sum(load => load.weight.units) * tariff.liters_per_100_kg.units
  claim if divide(loads, pressed, tariff) returns settled {
    if divide(loads, pressed, Tariff { ..tariff, minimum_liters: 0 }) returns without {
      settled.fee == without.fee and settled.shares == without.shares
    }
  }
}

spec fn is_chargeable(fee: Int, weight: BatchKg, tariff: Tariff) -> Bool {
  fee * 100_000 <= weight.units * tariff.liters_per_100_kg.units
    or fee <= tariff.minimum_liters.units
}

pub spec fn weight_of(loads: [Load], grower: Str) -> Int {
  loads.sum(load => if load.grower == grower { load.weight.units } else { 0 })
}

spec fn is_fair(share: Share, oil: Int, whole_weight: Int) -> Bool {
  (share.oil.units - 1) * whole_weight
    < oil * share.weight.units
    < (share.oil.units + 1) * whole_weight
}

// A grower's loads are added up before any rounding, so splitting a delivery gains them nothing.
fn weights_by_grower(loads: [Load]) -> Map<Text, BatchKg> {
  claim every load in loads { result.has(load.grower) }
  claim every grower: Text {
    (result.get(grower)?.units else 0) == weight_of(loads, grower)
  }

  claim result.values().sum(weight => weight.units) == loads.sum(load => load.weight.units)

  var weights = Map<Text, BatchKg>()
  for load in loads {
    weights[load.grower] = (weights.get(load.grower) else 0) + load.weight
  }

  weights
}

fn share_out(oil: Liters, weights: Map<Text, BatchKg>) -> Map<Text, Share> {
  claim result.values().sum(share => share.oil.units) == oil.units
  claim every grower, _ in weights { result.has(grower) }
  claim every grower, share in result {
    weights.get(grower) == share.weight
      and is_fair(share, oil.units, weights.values().sum(weight => weight.units))
  }

  parts = oil.split_by_weights(weights.values().map(weight => weight.units))
    else panic("every load weighs something")
  var shares = Map<Text, Share>()
  entries = weights.entry_list()
  for at, entry in entries {
    invariant shares.values().sum(share => share.oil.units) == parts[..at].sum(part => part.units)
    invariant every i in 0..entries.size { shares.has(entries[i].key) == (i < at) }

    shares[entry.key] = Share { weight: entry.value, oil: parts[at] }
  }

  shares
}

// What a grower gets from this batch, which is nothing if they had no fruit in it.
pub fn Settlement.oil_for(self, grower: Str) -> Oil {
  claim if @shares.get(grower) is some(share) { result == share.oil } else { result == 0 }

  @shares.get(grower)?.oil else 0
}
