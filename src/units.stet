// Weights and volumes. They're exact, to the gram and the milliliter.

pub type Kg = Decimal(3)

// One delivery's weight. The limit is several times what a truck carries.
pub type LoadKg = Kg where 0 <= it <= 100_000
