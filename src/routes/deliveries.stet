// The routes for deliveries of fruit.
import json { Json }
import server/http { Created, Reply, Request, Response, SignedIn }
import server/verbs { Verbs }
import /src/state { database, Delivery, Note, Pressing }

pub fn add_routes(edit router: http.Router<Text>) { router.write("POST /deliveries", deliver) }

data DeliveryReply is Json {
  id: Text,
  grower: Text,
  pressing: Pressing,
  note: Text,
  delivered_at: Moment,
}

fn reply_for(id: Str, delivery: Delivery) -> DeliveryReply {
  Delivery { grower, pressing, note, delivered_at } = delivery
  DeliveryReply { id, grower, pressing, note, delivered_at }
}

data NewDelivery is Json { pressing: Pressing, note: Note = "" }

fn deliver(caller: SignedIn<Text>, request: Request, new: NewDelivery) -> Response {
  database.write(request, caller, (state, tx) => {
    (id, delivery) = state.deliver(edit tx, new.pressing, new.note)
    Created(reply_for(id, delivery)).respond()
  })
}
