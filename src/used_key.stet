// What's remembered of a write that was done under an idempotency key.
import json { Json }
import ./entry { Reason }
import ./shrink { Terms }
import ./stock { Weighing }

// `entry` is the number of the load that the write recorded, if it recorded one. Older keys may
// have a correction's number there, which does no harm, since a correction never stands voided.
pub data UsedKey { write: Write, answer: Answer, entry: Int? = none }

// A request's route and all of its values, without how they were written or who sent them.
pub type Write =
  | add_bin(name: Text)
  | remove_bin(name: Text)
  | load(bin: Text, weighing: Weighing)
  | correct(entry: Int, weighing: Weighing, reason: Reason)
  | void(entry: Int, reason: Reason)
  | set_terms(Terms)

// The reply to a write that was done. Its body is JSON.
pub data Answer { status: u16, body: Text? = none }

pub fn Answer.of<T: Json>(status: u16, body: T) -> Answer {
  Answer { status, body: json.encode(body) }
}
