// The caller of a route that's open to growers.
import server/http { Request, SignedIn }
import server/rate
import server/verbs
import /src/state { database, viewer_for }

// Anyone who's signed in. A newcomer's writes are limited, since anyone can join and then store
// deliveries, or the replies that idempotency keys keep.
pub check Grower { pub caller: SignedIn<Text> }

// This goes by address, since joining again costs a stranger nothing. It leaves room for the
// largest batch's 1,000 growers to enter their first deliveries at the mill's own counter.
const newcomers_writes = rate.Rate { name: "newcomers_writes", n: 5_000, per: 24h }

pub Grower is verbs.Caller<Text> {
  checks = []

  fn enter(by: SignedIn<Text>, request: Request) {
    is_read = request.method is "GET" | "HEAD"
    if not is_read and database.state().is_newcomer(viewer_for(by)) {
      rate.enforce(newcomers_writes, "{request.source()}")
    }
  }

  fn admit(take by: SignedIn<Text>, _given: (), edit _tx: verbs.NoDatabase) -> Grower {
    Grower { caller: by }
  }
}
