// The routes for the oil that growers collect.
import json { Json }
import server/http { Request, Response }
import server/verbs { Verbs }
import /src/roles { Manager, Operator }
import /src/state {
  Draw, Paging, Portion, Reason, Slip, Stamp, Voiding, check_not_voided, database, viewer_for,
  writer_for,
}
import /src/units { Oil }
import ./grower { Grower }
import ./paging { Page, PageSize }
import ./queries

pub fn add_routes(edit router: http.Router<Text>) {
  router.write("POST /batches/:id/draws", record)
  router.read("GET /batches/:id/draws", list_for_batch)
  router.read("GET /draws", list_for_grower)
  router.write("POST /draws/:slip/void", void)
}

data DrawReply {
  slip: Text,
  batch: Text,
  grower: Text,
  liters: Oil,
  recorded: Stamp,
  voided: Voiding?,
}

DrawReply is Json { writes_null = true }

fn reply_for(slip: Str, draw: Draw) -> DrawReply {
  Portion { batch, grower, oil } = draw.portion
  DrawReply { slip, batch, grower, liters: oil, recorded: draw.recorded, voided: draw.voided }
}

type SomeOil = Oil where it > 0, "must be more than 0"
data NewDraw is Json { slip: Slip, grower: Text, liters: SomeOil }

fn record(operator: Operator, request: Request, id: Str, new: NewDraw) -> Response {
  response = database.write(request, operator.caller, (state, tx) => {
    outcome = state.draw(tx, new.slip, Portion { batch: id, grower: new.grower, oil: new.liters })
    reply = reply_for(new.slip, state.find_draw(writer_for(tx), new.slip))
    http.json_of(if outcome == :recorded { 201 } else { 200 }, reply)
  })

  if not response.is_repeat { return response }

  // An idempotency key's stored reply calls the draw new, and knows nothing of a later void.
  database.read(request, state => {
    draw = state.find_draw(viewer_for(operator.caller), new.slip)
    check_not_voided(draw.voided)
    http.json_of(200, reply_for(new.slip, draw))
  })
}

data NewVoiding is Json { reason: Reason }

fn void(manager: Manager, request: Request, slip: Str, new: NewVoiding) -> Response {
  database.write(request, manager, (state, tx) => {
    state.void_draw(tx, slip, new.reason)
    http.json_of(200, reply_for(slip, state.find_draw(writer_for(tx), slip)))
  })
}

data WantedOfBatch is http.Query { from: Text = "", limit: PageSize = 50 }

fn list_for_batch(
  operator: Operator,
  request: Request,
  id: Str,
  wanted: WantedOfBatch,
) -> Page<DrawReply> {
  database.read(request, state => {
    paging = Paging { from: wanted.from, limit: wanted.limit }
    page = state.list_batch_draws(viewer_for(operator.caller), id, paging)
    Page { items: page.items.map(((key, draw)) => reply_for(key.0, draw)), next: page.next }
  })
}

data Wanted is http.Query { grower: Text??, from: Text = "", limit: PageSize = 50 }

fn list_for_grower(by: Grower, request: Request, wanted: Wanted) -> Page<DrawReply> {
  queries.check_names<Wanted>(request)
  grower = queries.grower_in(wanted.grower, by)
  database.read(request, state => {
    paging = Paging { from: wanted.from, limit: wanted.limit }
    page = state.list_draws(viewer_for(by.caller), grower, paging)
    Page { items: page.items.map(((key, draw)) => reply_for(key.0, draw)), next: page.next }
  })
}
