// The refusals that list what's in the way. Every other one is an `error.Error`, which has no room
// for a list.
import json { Json }
import server/http { Response }

// A 409 with the `error` and `message` of any other refusal, and the items as one more field. Like
// a failure, it undoes the change that returns it and leaves the idempotency key unused.
pub fn conflict_listing<Item: Json>(
  message: Literal,
  code: Literal,
  field: Literal,
  items: List<Item>,
) -> Response {
  body = json.object().text("error", code).text("message", message).put(field, items)
  http.json(409, body.finish())
}
