// How a draw or a collection is answered when its slip has been sent before.
import error
import json { Json }
import server/http { Request, Response }
import /src/state { check_not_voided, database, SlipOutcome, State, Viewer }

pub fn status_for(outcome: SlipOutcome) -> u16 {
  if outcome == :recorded { 201 } else { 200 }
}

// Answers a repeat under an idempotency key from the books. The reply that the key has stored would
// call it new, and know nothing of a later void.
pub fn answer_repeat<R: Json>(
  request: Request,
  viewer: Viewer,
  slip: Str,
  reply_for: pure fn(State, Viewer, Str) -> R fails error.Error,
) -> Response {
  database.read(request, state => {
    check_not_voided(state.find_voiding(viewer, slip))
    http.json_of(200, reply_for(state, viewer, slip))
  })
}
