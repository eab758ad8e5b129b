// Runs generated steps on the real server and on a plain ledger, which is written from README.md
// and calls none of the server's code. The ledger counts in milliliters.
import server/scenarios { kill, start }
import ./scenes { joined, open_mill, with_server }

with scenarios

// The amounts are tiny, so that steps often round, reach a limit or reuse a slip.
type Grower = Int where 0 <= it <= 1
type SlipNumber = Int where 0 <= it <= 3
type Milliliters = Int where 0 <= it <= 60
type Grams = Int where 1 <= it <= 400

type Step =
  | draw(SlipNumber, Grower, Milliliters)
  | draw_the_rest(SlipNumber, Grower)
  | void(SlipNumber)
  | correct_yield(Milliliters)
  | close
  | crash

type Steps = List<Step> where it.size <= 16

data Entry { slip: Int, grower: Int, amount: Int, is_void: Bool = false }
data Ledger { grams: [Int; 2], pressed: Int, entries: List<Entry> = [], is_closed: Bool = false }

// The fee is 2 liters for each 100 kg, capped at 15%. Of two shares, the largest remainder method
// rounds the first to the nearest milliliter, and up on a tie.
fn Ledger.share(self, grower: Int) -> Int {
  whole = @grams[0] + @grams[1]
  left = @pressed - min(whole * 2 / 100, @pressed * 15 / 100)
  first = (2 * left * @grams[0] + whole) / (2 * whole)
  if grower == 0 { first } else { left - first }
}

fn Ledger.owed(self, grower: Int) -> Int {
  standing = @entries.filter(entry => entry.grower == grower and not entry.is_void)
  @share(grower) - standing.sum(entry => entry.amount)
}

// These return the status that the server should send.
fn Ledger.draw(edit self, entry: Entry) -> Int {
  if entry.amount == 0 { return 400 }
  if @entries.has(entry) { return 200 }
  if @entries.any(earlier => earlier.slip == entry.slip) { return 409 }
  if entry.amount > @owed(entry.grower) { return 409 }
  @entries.push(entry)
  201
}

fn Ledger.void(edit self, slip: Int) -> Int {
  at = @entries.find_where(entry => entry.slip == slip) else return 404
  if @is_closed or @entries[at].is_void { return 409 }
  @entries[at].is_void = true
  200
}

fn Ledger.correct_yield(edit self, pressed: Int) -> Int {
  corrected = Ledger { ..self, pressed }
  if @is_closed or corrected.owed(0) < 0 or corrected.owed(1) < 0 { return 409 }
  @pressed = pressed
  201
}

fn Ledger.close(edit self) -> Int {
  if @is_closed or @owed(0) != 0 or @owed(1) != 0 { return 409 }
  @is_closed = true
  200
}

fn thousandths(n: Int) -> Text { "{n / 1000}.{(n % 1000).zero_pad(3)}" }

test "the server agrees with a plain ledger" (
  grams: [Grams; 2],
  pressed: Milliliters,
  steps: Steps,
) {
  set_time_limit(5m)
  with_server(() => {
    (mill, growers) = (open_mill(), [joined("ann"), joined("bo")])
    fruit = List.filled_by(2, i => mill.accept(growers[i], thousandths(grams[i])))
    id = mill.settled(fruit, thousandths(pressed))
    var ledger = Ledger { grams: [grams[0], grams[1]], pressed }
    for step in steps {
      match step {
        :draw(slip, grower, amount) => {
          reply = mill.operator.draw(id, "{slip}", growers[grower], thousandths(amount))
          expect reply.status() == ledger.draw(Entry { slip, grower, amount })
        }
        :draw_the_rest(slip, grower) => {
          amount = ledger.owed(grower)
          reply = mill.operator.draw(id, "{slip}", growers[grower], thousandths(amount))
          expect reply.status() == ledger.draw(Entry { slip, grower, amount })
        }
        :void(slip) => expect mill.manager.void("{slip}").status() == ledger.void(slip)
        :correct_yield(amount) => {
          reply = mill.manager.correct(id, "\"yield_liters\":{thousandths(amount)}")
          expect reply.status() == ledger.correct_yield(amount)
        }
        :close => expect mill.manager.close(id).status() == ledger.close()
        :crash => {
          kill()
          start([])
        }
      }

      for i, grower in growers { expect grower.owed() == thousandths(ledger.owed(i)) }
    }
  })
}
