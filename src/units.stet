// Weights and volumes. They're exact, to the gram and the milliliter.

pub type Kg = Decimal(3)

// One delivery's weight. The limit is several times what a truck carries.
pub type LoadKg = Kg where 0 <= it <= 100_000

// A batch's weight. It's enough for `max_loads` of the heaviest deliveries.
pub const max_loads = 1_000
pub type BatchKg = Kg where 0 <= it <= 100_000_000

pub type Liters = Decimal(3)

// The oil of one batch, or any part of it.
pub type Oil = Liters where 0 <= it <= 100_000_000
