// Every route writes through here, so that at most one write is ever done under a key.
import error
import server/http { Request, Response }
import server/rules
import server/saved_state { Edit, Tx }
import ./state { database, State }
import ./used_key { Answer, UsedKey, Write }

// What a write's change reports. If it recorded a load, `load_entry` is that load's number, so that
// a repeat can be refused while the load stands voided.
pub data Done { answer: Answer, load_entry: Int? = none }

// Makes the `change` that carries out this `write`, unless the request's key has been used.
pub fn once(request: Request, write: Write, change: Edit<State, Done>) -> Response {
  key = key_of(request)
  database.write(request, rules.no_caller(), (state, tx) => {
    respond(decide(edit state, edit tx, key, write, change))
  })
}

// A key can be longer than a table allows, so a long one is hashed.
fn key_of(request: Request) -> Text? {
  sent = request.header("idempotency-key") catch error.Error { status: 400, .. } { fail odd_key() }
  key = try sent
  if key.is_empty() { fail odd_key() }
  rules.bounded_key(key)
}

fn odd_key() -> error.Error {
  failure = error.bad_request("must be sent once, and can't be empty", code: "odd_key")
  error.with_field(failure, "idempotency-key")
}

type Outcome = done(Answer) | repeated(Answer) | key_reused | voided(entry: Int)

// Makes the change, or says why it isn't made. A change that fails saves nothing, not even its key.
fn decide(
  edit state: State,
  edit tx: Tx,
  key: Text?,
  write: Write,
  change: Edit<State, Done>,
) -> Outcome {
  // **No second write.** Under a used key nothing is done, whatever is asked.
  claim if key is some(id) and (old state).keys.row(id) is some(used) {
    succeeds and identical(state, old state) and match result {
      :done(_) => false
      :key_reused => write != used.write
      :voided(number) =>
        write == used.write and used.entry == some(number) and state.stands_voided(number)
      :repeated(answer) => write == used.write and answer == used.answer
    }
  }

  // **No missing truck.** A first answer isn't given again while its load stands voided.
  claim if key is some(id)
      and (old state).keys.row(id) is some(used)
      and used.entry is some(number) {
    if state.stands_voided(number) { succeeds and result is not :repeated(_) }
  }

  // Any other write is done or fails, and if it's done then its key is used from then on.
  claim if succeeds and key is none { result is :done(_) }
  claim if succeeds and key is some(id) and not (old state).keys.has(id) {
    result is :done(answer)
      and state.keys.row(id) is some(used)
      and used.write == write
      and used.answer == answer
  }

  id = key else return :done(change(edit state, edit tx).answer)
  if state.keys.get(id) is some(used) {
    if used.write != write { return :key_reused }
    if used.entry is some(number) and state.is_voided(number) { return :voided(number) }
    return :repeated(used.answer)
  }

  Done { answer, load_entry } = change(edit state, edit tx)
  state.keys.insert(id, UsedKey { write, answer, entry: load_entry })
  :done(answer)
}

// The cause `:key_conflict` sends the header x-key-conflict, which warns a client that some other
// write was done under its key. `voided` doesn't send it, since that write was the client's own.
fn respond(outcome: Outcome) -> Response {
  match outcome {
    :done(answer) => response_for(answer)
    :repeated(answer) => response_for(answer).as_repeat()
    :key_reused => fail error.new_with_cause(
      409,
      "this key was already used for a different request",
      :key_conflict,
      code: "key_reused",
    )
    :voided(number) => fail error.conflict(
      "Load {number} was recorded under this key, and is voided. To record it again, use a new key.",
      code: "voided",
    )
  }
}

fn response_for(answer: Answer) -> Response {
  match answer.body {
    some(body) => http.json(answer.status, body)
    none => http.empty(answer.status)
  }
}
