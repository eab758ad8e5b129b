// The routes for deliveries of fruit.
import json { Json }
import server/http { Created, Reply, Request, Response, SignedIn }
import server/verbs { Verbs }
import /src/state { database, Delivery, Note, Paging, Pressing, viewer_for, writer_for }
import ./paging { Page, PageSize }

pub fn add_routes(edit router: http.Router<Text>) {
  router.write("POST /deliveries", deliver)
  router.read("GET /deliveries", list)
  router.read("GET /deliveries/:id", show)
}

data DeliveryReply is Json {
  id: Text,
  grower: Text,
  pressing: Pressing,
  note: Text,
  delivered_at: Moment,
}

fn reply_for(id: Str, delivery: Delivery) -> DeliveryReply {
  Delivery { grower, pressing, note, delivered_at } = delivery
  DeliveryReply { id, grower, pressing, note, delivered_at }
}

data NewDelivery is Json { pressing: Pressing, note: Note = "" }

fn deliver(caller: SignedIn<Text>, request: Request, new: NewDelivery) -> Response {
  database.write(request, caller, (state, tx) => {
    id = state.deliver(edit tx, new.pressing, new.note)
    Created(reply_for(id, state.delivery(writer_for(tx), id))).respond()
  })
}

data Wanted is http.Query { grower: Text?, from: Text = "", limit: PageSize = 50 }

fn list(caller: SignedIn<Text>, request: Request, wanted: Wanted) -> Page<DeliveryReply> {
  database.read(request, state => {
    paging = Paging { from: wanted.from, limit: wanted.limit }
    page = state.list_deliveries(viewer_for(caller), wanted.grower, paging)
    Page { items: page.items.map(((id, delivery)) => reply_for(id, delivery)), next: page.next }
  })
}

fn show(caller: SignedIn<Text>, request: Request, id: Str) -> DeliveryReply {
  database.read(request, state => reply_for(id, state.delivery(viewer_for(caller), id)))
}
