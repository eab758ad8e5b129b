// The routes by which a manager corrects a settled batch.
import json { Json }
import server/http { Request, Response }
import server/verbs { Verbs }
import /src/roles { Manager }
import /src/state { database, Reason, writer_for }
import ./draws

pub fn add_routes(edit router: http.Router<Text>) { router.write("POST /draws/:slip/void", void) }

data NewVoiding is Json { reason: Reason }

fn void(manager: Manager, request: Request, slip: Str, new: NewVoiding) -> Response {
  database.write(request, manager, (state, tx) => {
    state.void_draw(tx, slip, new.reason)
    http.json_of(200, draws.reply_for(slip, state.find_draw(writer_for(tx), slip)))
  })
}
