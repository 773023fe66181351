// The changes to a run keep their own idempotency keys, where other writes leave that to the server
// library. That would keep the whole reply for a retry, but only up to 1 MiB, and a large kit's is
// more. So this keeps the run without its list, which can be read again because it never changes.
import error
import json { Json }
import server/db { Tx }
import server/http
import server/repeats
import ./access { Packer }
import ./refusal { Refusal }
import ./run_views
import ./runs { Run }

// Makes a change once for each key, and replies with its run. The route has to be added with
// `key: :ignored`. A retry has to have the same `body`, so that type's JSON mustn't change.
pub fn once<B: Json>(
  packer: Packer,
  edit tx: Tx,
  request: http.Request,
  body: B,
  status: http.Success,
  change: fn(edit Tx) -> Run fails Refusal | error.Error,
) -> http.Response {
  key = request.header("idempotency-key").map(text => {
    repeats.require_key(request)  // This refuses a blank one, as the library's own routes do.
    repeats.key(request, whose: "{packer.account_id}", text, compared: body)
  })

  outcome = tx.once(key, change) catch Refusal(refused) { return refused.reply() }
  match outcome {
    :first(run) | :repeat(run) => http.json(status, json.encode(run_views.with_list(edit tx, run)))
    :different => fail error.conflict("that key was for another request", code: "key_reused")
    :running => fail repeats.still_running()
  }
}
