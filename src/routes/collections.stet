// The routes for oil that's collected from several batches at once.
import json { Json }
import server/http { Request, Response }
import server/verbs { Verbs }
import /src/roles { Manager, Operator }
import /src/state {
  Order, Part, Pressing, Reason, Slip, Stamp, State, Viewer, Voiding, check_not_voided, database,
  viewer_for, writer_for,
}
import /src/units { Liters, Oil }
import ./grower { Grower }

pub fn add_routes(edit router: http.Router<Text>) {
  router.write("POST /collections", record)
  router.read("GET /collections/:slip", show)
  router.write("POST /collections/:slip/void", void)
}

data PartReply { batch: Text, liters: Oil, voided: Bool }

data CollectionReply {
  slip: Text,
  grower: Text,
  liters: Liters,
  pressing: Pressing?,
  recorded: Stamp,
  voided: Voiding?,
  parts: List<PartReply>,
}

CollectionReply is Json { writes_null = true }

fn reply_for(state: State, viewer: Viewer, slip: Str) -> CollectionReply {
  collection = state.collection(viewer, slip)
  Order { grower, oil, pressing } = collection.order
  CollectionReply {
    slip,
    grower,
    liters: oil,
    pressing,
    recorded: collection.recorded,
    voided: collection.voided,
    parts: List.filled_by(collection.parts.size, at => {
      Part { batch, oil: liters } = collection.parts[at]
      PartReply { batch, liters, voided: state.is_part_voided(viewer, slip, at) }
    }),
  }
}

// Several batches may owe more than one can hold, so this has no upper limit.
type SomeLiters = Liters where it > 0, "must be more than 0"
data NewCollection is Json { slip: Slip, grower: Text, liters: SomeLiters, pressing: Pressing? }

fn record(operator: Operator, request: Request, new: NewCollection) -> Response {
  order = Order { grower: new.grower, oil: new.liters, pressing: new.pressing }
  response = database.write(request, operator.caller, (state, tx) => {
    http.empty(if state.collect(tx, new.slip, order) == :recorded { 201 } else { 200 })
  })

  // The reply comes from the books. One that an idempotency key had stored would call the
  // collection new and know nothing of a later void, and one of over 1 MiB isn't stored at all.
  database.read(request, state => {
    reply = reply_for(state, viewer_for(operator.caller), new.slip)
    if response.is_repeat { check_not_voided(reply.voided) }
    status = if response.is_repeat { 200 } else { response.status }
    http.json_of(status, reply)
  })
}

fn show(by: Grower, request: Request, slip: Str) -> CollectionReply {
  database.read(request, state => reply_for(state, viewer_for(by.caller), slip))
}

data NewVoiding is Json { reason: Reason, keep_closed: Bool = false }

fn void(manager: Manager, request: Request, slip: Str, new: NewVoiding) -> Response {
  database.write(request, manager, (state, tx) => {
    state.void_collection(tx, slip, new.reason, new.keep_closed)
    http.json_of(200, reply_for(state, writer_for(tx), slip))
  })
}
