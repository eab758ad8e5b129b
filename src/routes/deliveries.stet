// The routes for deliveries of fruit.
import json { Json }
import server/http { Created, Reply, Request, Response }
import server/verbs { Verbs }
import /src/roles { Operator }
import /src/state {
  database, Delivery, DeliveryStatus, Note, Paging, Pressing, Stamp, Weights, viewer_for,
  writer_for,
}
import /src/units { LoadKg }
import ./grower { Grower }
import ./paging { Page, PageSize }
import ./queries

pub fn add_routes(edit router: http.Router<Text>) {
  router.write("POST /deliveries", deliver)
  router.read("GET /deliveries", list)
  router.read("GET /deliveries/:id", show)
  router.write("DELETE /deliveries/:id", withdraw)
  router.write("PUT /deliveries/:id/pressing", choose_pressing)
  router.write("PUT /deliveries/:id/weight", weigh)
}

data DeliveryReply {
  id: Text,
  grower: Text,
  pressing: Pressing,
  note: Text,
  delivered_at: Moment,
  status: DeliveryStatus,
  accepted_kg: LoadKg?,
  rejected_kg: LoadKg?,
  weighed: Stamp?,
  batch: Text?,
}

DeliveryReply is Json { writes_null = true }

fn reply_for(id: Str, delivery: Delivery) -> DeliveryReply {
  Delivery { grower, pressing, note, delivered_at, weighing, batch } = delivery
  DeliveryReply {
    id,
    grower,
    pressing,
    note,
    delivered_at,
    status: delivery.status(),
    accepted_kg: weighing?.weights.accepted,
    rejected_kg: weighing?.weights.rejected,
    weighed: weighing?.recorded,
    batch,
  }
}

data NewDelivery is Json { pressing: Pressing, note: Note = "" }

fn deliver(by: Grower, request: Request, new: NewDelivery) -> Response {
  database.write(request, by.caller, (state, tx) => {
    id = state.deliver(edit tx, new.pressing, new.note)
    Created(reply_for(id, state.delivery(writer_for(tx), id))).respond()
  })
}

data Wanted is http.Query {
  grower: Text??,
  status: DeliveryStatus?,
  from: Text = "",
  limit: PageSize = 50,
}

fn list(by: Grower, request: Request, wanted: Wanted) -> Page<DeliveryReply> {
  queries.check_names<Wanted>(request)
  grower = queries.grower_in(wanted.grower, by)
  database.read(request, state => {
    paging = Paging { from: wanted.from, limit: wanted.limit }
    page = state.list_deliveries(viewer_for(by.caller), grower, wanted.status, paging)
    Page { items: page.items.map(((id, delivery)) => reply_for(id, delivery)), next: page.next }
  })
}

fn show(by: Grower, request: Request, id: Str) -> DeliveryReply {
  database.read(request, state => reply_for(id, state.delivery(viewer_for(by.caller), id)))
}

fn withdraw(by: Grower, request: Request, id: Str) -> Response {
  database.write(request, by.caller, (state, tx) => {
    state.withdraw(tx, id)
    http.empty(204)
  })
}

data Choice is Json { pressing: Pressing }

fn choose_pressing(by: Grower, request: Request, id: Str, choice: Choice) -> Response {
  database.write(request, by.caller, (state, tx) => {
    state.choose_pressing(tx, id, choice.pressing)
    http.json_of(200, reply_for(id, state.delivery(writer_for(tx), id)))
  })
}

data NewWeights is Json { accepted_kg: LoadKg, rejected_kg: LoadKg = 0 }

fn weigh(operator: Operator, request: Request, id: Str, new: NewWeights) -> Response {
  database.write(request, operator.caller, (state, tx) => {
    state.weigh(tx, id, Weights { accepted: new.accepted_kg, rejected: new.rejected_kg })
    http.json_of(200, reply_for(id, state.delivery(writer_for(tx), id)))
  })
}
