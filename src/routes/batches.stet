// The routes for batches. They're for staff, since a batch shows every grower's fruit.
import error
import format
import json { Json }
import server/http { Created, Reply, Request, Response }
import server/verbs { Verbs }
import /src/paging { Page, Paging, page_of }
import /src/roles { Manager, Operator }
import /src/settlement { Settlement, Tariff }
import /src/state {
  Batch, BatchStatus, DeliveryIds, Pressing, Stamp, State, Viewer, database, viewer_for, writer_for,
}
import /src/units { BatchKg, Oil }

pub fn add_routes(edit router: http.Router<Text>) {
  router.write("POST /batches", create)
  router.read("GET /batches", list)
  router.read("GET /batches/:id", show)
  router.write("DELETE /batches/:id", remove)
  router.write("PUT /batches/:id/yield", record_yield)
  router.write("POST /batches/:id/settle", settle)
  router.write("POST /batches/:id/close", close)
}

pub data Summary {
  id: Text,
  pressing: Pressing,
  status: BatchStatus,
  created: Stamp,
  yield_liters: Oil?,
}

Summary is Json { writes_null = true }

fn summary_of(id: Str, batch: Batch) -> Summary {
  Summary {
    id,
    pressing: batch.kind.pressing(),
    status: batch.status(),
    created: batch.created,
    yield_liters: batch.pressed(),
  }
}

pub data ShareReply { grower: Text, accepted_kg: BatchKg, entitled_liters: Oil, drawn_liters: Oil? }

pub data SettlementReply {
  accepted_kg: BatchKg,
  yield_liters: Oil,
  tariff: Tariff,
  fee_liters: Oil,
  shares: List<ShareReply>,
}

pub fn settlement_reply(
  settled: Settlement,
  drawn_by: fn(Str) -> Oil? fails error.Error,
) -> SettlementReply {
  SettlementReply {
    accepted_kg: settled.weight,
    yield_liters: settled.pressed,
    tariff: settled.tariff,
    fee_liters: settled.fee,
    shares: settled.shares.map((grower, share) => {
      ShareReply {
        grower,
        accepted_kg: share.weight,
        entitled_liters: share.oil,
        drawn_liters: drawn_by(grower),
      }
    }),
  }
}

pub data BatchReply {
  summary: format.Flat<Summary>,
  deliveries: List<Text>,
  settlement: SettlementReply?,
}

pub BatchReply is Json { writes_null = true }

pub fn reply_for(state: State, viewer: Viewer, id: Str) -> BatchReply {
  batch = state.batch(viewer, id)
  BatchReply {
    summary: format.Flat(summary_of(id, batch)),
    deliveries: state.deliveries_in(viewer, id),
    settlement: batch.settlement().map(settled => {
      settlement_reply(settled, grower => state.drawn_from(viewer, id, grower))
    }),
  }
}

data NewBatch is Json { deliveries: DeliveryIds }

fn create(operator: Operator, request: Request, new: NewBatch) -> Response {
  database.write(request, operator.caller, (state, tx) => {
    id = state.create_batch(edit tx, new.deliveries)
    Created(reply_for(state, writer_for(tx), id)).respond()
  })
}

data Wanted is http.Query { status: BatchStatus?, paging: format.Flat<Paging> }

fn list(operator: Operator, request: Request, wanted: Wanted) -> Page<Summary> {
  database.read(request, state => {
    rows = state.list_batches(viewer_for(operator.caller), wanted.status, wanted.paging.value)
    page_of(rows, ((id, batch)) => summary_of(id, batch))
  })
}

fn show(operator: Operator, request: Request, id: Str) -> BatchReply {
  database.read(request, state => reply_for(state, viewer_for(operator.caller), id))
}

fn remove(operator: Operator, request: Request, id: Str) -> Response {
  database.write(request, operator.caller, (state, _) => {
    state.remove_batch(id)
    http.empty(204)
  })
}

data NewYield is Json { liters: Oil }

fn record_yield(operator: Operator, request: Request, id: Str, new: NewYield) -> Response {
  database.write(request, operator.caller, (state, tx) => {
    state.record_yield(id, new.liters)
    http.json_of(200, reply_for(state, writer_for(tx), id))
  })
}

data NoFields is Json {}

fn check_says_nothing(body: [u8]) {
  if body.is_empty() { return }
  _ = json.decode_strict<NoFields>(body) catch _ {
    fail error.bad_request("A settling takes no fields, and uses the mill's tariff.")
  }
}

fn settle(manager: Manager, request: Request, id: Str, body: http.Body) -> Response {
  database.write(request, manager, (state, tx) => {
    // This is inside the write, so a repeat of one that an older program took gets its first reply.
    check_says_nothing(body.bytes)
    state.settle(id)
    http.json_of(200, reply_for(state, writer_for(tx), id))
  })
}

fn close(manager: Manager, request: Request, id: Str) -> Response {
  database.write(request, manager, (state, tx) => {
    state.close(id)
    http.json_of(200, reply_for(state, writer_for(tx), id))
  })
}
