// The routes for oil that's collected from several batches at once.
import json { Json }
import server/http { Request, Response }
import server/verbs { Verbs }
import /src/roles { Manager, Operator }
import /src/state {
  Order, Part, Pressing, Reason, Slip, Stamp, State, Viewer, Voiding, database, viewer_for,
  writer_for,
}
import /src/units { Liters, Oil }
import ./grower { Grower }
import ./slips

pub fn add_routes(edit router: http.Router<Text>) {
  router.write("POST /collections", record)
  router.read("GET /collections/:slip", show)
  router.write("POST /collections/:slip/void", void)
}

data PartReply { batch: Text, liters: Oil, voided: Bool }

data CollectionReply {
  slip: Text,
  grower: Text,
  liters: Liters,
  pressing: Pressing?,
  recorded: Stamp,
  voided: Voiding?,
  parts: List<PartReply>,
}

CollectionReply is Json { writes_null = true }

fn reply_for(state: State, viewer: Viewer, slip: Str) -> CollectionReply {
  collection = state.collection(viewer, slip)
  Order { grower, oil, pressing } = collection.order
  CollectionReply {
    slip,
    grower,
    liters: oil,
    pressing,
    recorded: collection.recorded,
    voided: collection.voided,
    parts: List.filled_by(collection.parts.size, at => {
      Part { batch, oil: liters } = collection.parts[at]
      PartReply { batch, liters, voided: state.is_part_voided(viewer, slip, at) }
    }),
  }
}

// Several batches may owe more than one can hold, so this has no upper limit.
type SomeLiters = Liters where it > 0, "must be more than 0"
data NewCollection is Json { slip: Slip, grower: Text, liters: SomeLiters, pressing: Pressing? }

fn record(operator: Operator, request: Request, new: NewCollection) -> Response {
  order = Order { grower: new.grower, oil: new.liters, pressing: new.pressing }
  viewer = viewer_for(operator.caller)
  written = database.write(request, operator.caller, (state, tx) => {
    http.empty(slips.status_for(state.collect(tx, new.slip, order)))
  })

  if written.is_repeat {
    return slips.answer_repeat(request, viewer, new.slip, reply_for)
  }

  // The write has only the status, since a key can't store a reply of over 1 MiB, and would then
  // refuse its repeat.
  database.read(request, state => http.json_of(written.status, reply_for(state, viewer, new.slip)))
}

fn show(by: Grower, request: Request, slip: Str) -> CollectionReply {
  database.read(request, state => reply_for(state, viewer_for(by.caller), slip))
}

data NewVoiding is Json { reason: Reason, keep_closed: Bool = false }

fn void(manager: Manager, request: Request, slip: Str, new: NewVoiding) -> Response {
  database.write(request, manager, (state, tx) => {
    state.void_collection(tx, slip, new.reason, new.keep_closed)
    http.json_of(200, reply_for(state, writer_for(tx), slip))
  })
}
