// The routes for deliveries of fruit.
import format
import json { Json }
import server/http { Created, Reply, Request, Response }
import server/verbs { Verbs }
import /src/paging { Page, Paging, page_of }
import /src/roles { Operator }
import /src/state {
  Delivery, DeliveryStatus, Note, Pressing, Stamp, Weights, database, viewer_for, writer_for,
}
import /src/units { LoadKg }
import ./grower { Grower }
import ./queries { GrowerQuery }

pub fn add_routes(edit router: http.Router<Text>) {
  router.write("POST /deliveries", deliver)
  router.read("GET /deliveries", list)
  router.read("GET /deliveries/:id", show)
  router.write("DELETE /deliveries/:id", withdraw)
  router.write("PUT /deliveries/:id/pressing", choose_pressing)
  router.write("PUT /deliveries/:id/weight", weigh)
}

data DeliveryReply {
  id: Text,
  grower: Text,
  pressing: Pressing,
  note: Text,
  delivered_at: Moment,
  status: DeliveryStatus,
  accepted_kg: LoadKg?,
  rejected_kg: LoadKg?,
  weighed: Stamp?,
  batch: Text?,
}

DeliveryReply is Json { writes_null = true }

fn reply_for(id: Str, delivery: Delivery) -> DeliveryReply {
  Delivery { grower, pressing, note, delivered_at, weighing, batch } = delivery
  DeliveryReply {
    id,
    grower,
    pressing,
    note,
    delivered_at,
    status: delivery.status(),
    accepted_kg: weighing?.weights.accepted,
    rejected_kg: weighing?.weights.rejected,
    weighed: weighing?.recorded,
    batch,
  }
}

data NewDelivery is Json { pressing: Pressing, note: Note = "" }

fn deliver(by: Grower, request: Request, new: NewDelivery) -> Response {
  database.write(request, by.caller, (state, tx) => {
    id = state.deliver(edit tx, new.pressing, new.note)
    Created(reply_for(id, state.delivery(writer_for(tx), id))).respond()
  })
}

data Wanted is http.Query { status: DeliveryStatus?, paging: format.Flat<Paging> }

fn list(by: Grower, request: Request, query: GrowerQuery<Wanted>) -> Page<DeliveryReply> {
  (grower, wanted) = query.checked(by, request)
  database.read(request, state => {
    rows = state.list_deliveries(viewer_for(by.caller), grower, wanted.status, wanted.paging.value)
    page_of(rows, ((id, delivery)) => reply_for(id, delivery))
  })
}

fn show(by: Grower, request: Request, id: Str) -> DeliveryReply {
  database.read(request, state => reply_for(id, state.delivery(viewer_for(by.caller), id)))
}

fn withdraw(by: Grower, request: Request, id: Str) -> Response {
  database.write(request, by.caller, (state, tx) => {
    state.withdraw(tx, id)
    http.empty(204)
  })
}

data Choice is Json { pressing: Pressing }

fn choose_pressing(by: Grower, request: Request, id: Str, choice: Choice) -> Response {
  database.write(request, by.caller, (state, tx) => {
    state.choose_pressing(tx, id, choice.pressing)
    http.json_of(200, reply_for(id, state.delivery(writer_for(tx), id)))
  })
}

data NewWeights is Json { accepted_kg: LoadKg, rejected_kg: LoadKg = 0 }

fn weigh(operator: Operator, request: Request, id: Str, new: NewWeights) -> Response {
  database.write(request, operator.caller, (state, tx) => {
    state.weigh(tx, id, Weights { accepted: new.accepted_kg, rejected: new.rejected_kg })
    http.json_of(200, reply_for(id, state.delivery(writer_for(tx), id)))
  })
}
