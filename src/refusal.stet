// The reasons for which the server turns down a request, or ends a connection.
import json { Json }

pub type Code =
  | malformed
  | too_long
  | invalid
  | not_begun
  | already_begun
  | out_of_order
  | conflict
  | id_in_use
  | too_many_plans
  | no_such_call
  | canceled
  | unfinished_upload
  | full
  | idle
  | shutting_down

pub data Refusal { code: Code, message: Text }
pub Refusal is Json

pub fn Refusal.new(code: Code, message: Str) -> Refusal { Refusal { code, message } }
