// The routes for oil that's drawn from one batch.
import json { Json }
import server/http { Request, Response }
import server/verbs { Verbs }
import /src/paging { Page, Paging, page_of }
import /src/roles { Manager, Operator }
import /src/state {
  Draw, Portion, Reason, Slip, Stamp, State, Viewer, Voiding, database, viewer_for, writer_for,
}
import /src/units { Oil }
import ./grower { Grower }
import ./queries { GrowerQuery }
import ./slips

pub fn add_routes(edit router: http.Router<Text>) {
  router.write("POST /batches/:id/draws", record)
  router.read("GET /batches/:id/draws", list_for_batch)
  router.read("GET /draws", list_for_grower)
  router.write("POST /draws/:slip/void", void)
}

data DrawReply {
  slip: Text,
  batch: Text,
  grower: Text,
  liters: Oil,
  recorded: Stamp,
  voided: Voiding?,
}

DrawReply is Json { writes_null = true }

fn reply_of(slip: Str, draw: Draw) -> DrawReply {
  Portion { batch, grower, oil } = draw.portion
  DrawReply { slip, batch, grower, liters: oil, recorded: draw.recorded, voided: draw.voided }
}

fn reply_for(state: State, viewer: Viewer, slip: Str) -> DrawReply {
  reply_of(slip, state.find_draw(viewer, slip))
}

type SomeOil = Oil where it > 0, "must be more than 0"
data NewDraw is Json { slip: Slip, grower: Text, liters: SomeOil }

fn record(operator: Operator, request: Request, id: Str, new: NewDraw) -> Response {
  portion = Portion { batch: id, grower: new.grower, oil: new.liters }
  viewer = viewer_for(operator.caller)
  written = database.write(request, operator.caller, (state, tx) => {
    outcome = state.draw(tx, new.slip, portion)
    http.json_of(slips.status_for(outcome), reply_for(state, writer_for(tx), new.slip))
  })

  if written.is_repeat {
    return slips.answer_repeat(request, viewer, new.slip, reply_for)
  }

  written
}

data NewVoiding is Json { reason: Reason }

fn void(manager: Manager, request: Request, slip: Str, new: NewVoiding) -> Response {
  database.write(request, manager, (state, tx) => {
    state.void_draw(tx, slip, new.reason)
    http.json_of(200, reply_for(state, writer_for(tx), slip))
  })
}

fn list_for_batch(
  operator: Operator,
  request: Request,
  id: Str,
  paging: Paging,
) -> Page<DrawReply> {
  database.read(request, state => {
    rows = state.list_batch_draws(viewer_for(operator.caller), id, paging)
    page_of(rows, ((key, draw)) => reply_of(key.0, draw))
  })
}

fn list_for_grower(by: Grower, request: Request, query: GrowerQuery<Paging>) -> Page<DrawReply> {
  (grower, paging) = query.checked(by, request)
  database.read(request, state => {
    rows = state.list_draws(viewer_for(by.caller), grower, paging)
    page_of(rows, ((key, draw)) => reply_of(key.0, draw))
  })
}
