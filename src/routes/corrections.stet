// The routes by which a manager corrects a settled batch.
import error
import json { Json }
import server/http { Created, Reply, Request, Response }
import server/verbs { Verbs }
import /src/paging { Page, Paging, page_of }
import /src/roles { Manager, Operator }
import /src/settlement { Tariff }
import /src/state {
  Changes, Correction, DeliveryIds, Reason, Stamp, Weights, database, viewer_for, writer_for,
}
import /src/units { LoadKg, Oil, max_loads }
import ./batches { SettlementReply }

pub fn add_routes(edit router: http.Router<Text>) {
  router.read("GET /batches/:id/corrections", list)

  // This has room for a new weight for each delivery of the largest batch.
  router.with(http.Options { max_body: 512 << 10 }, group => {
    // allow(mass-assignment): a manager sets all of a tariff's fields.
    group.write("POST /batches/:id/corrections", correct)
  })
}

data NewWeights { delivery: Text, accepted_kg: LoadKg, rejected_kg: LoadKg = 0 }
type WeightList = List<NewWeights> where it.size <= max_loads

data NewCorrection is Json {
  reason: Reason,
  deliveries: DeliveryIds?,
  weights: WeightList = [],
  yield_liters: Oil?,
  tariff: Tariff?,
}

fn correct(manager: Manager, request: Request, id: Str, new: NewCorrection) -> Response {
  weights = new.weights.map(
    sent => (copy sent.delivery, Weights { accepted: sent.accepted_kg, rejected: sent.rejected_kg })
  )
  error.check(Map.of_pairs(weights).size == weights.size, "A delivery has two weights.")
  changes = Changes {
    deliveries: new.deliveries,
    weights,
    pressed: new.yield_liters,
    tariff: new.tariff,
  }

  error.check(changes != Changes {}, "Say what to change.")
  database.write(request, manager, (state, tx) => {
    state.correct(edit tx, id, changes, new.reason)
    Created(batches.reply_for(state, writer_for(tx), id)).respond()
  })
}

data CorrectionReply is Json { reason: Text, recorded: Stamp, replaced: SettlementReply }

fn reply_for(correction: Correction) -> CorrectionReply {
  Correction { reason, recorded, replaced } = correction
  CorrectionReply { reason, recorded, replaced: batches.settlement_reply(replaced, _ => none) }
}

fn list(operator: Operator, request: Request, id: Str, paging: Paging) -> Page<CorrectionReply> {
  database.read(request, state => {
    page_of(state.list_corrections(viewer_for(operator.caller), id, paging), reply_for)
  })
}
