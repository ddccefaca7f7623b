// The spec's failures, and how they reach the caller.
import error
import json
import server/http { Request, Response }

// Each case's name is the word in the reply. When several apply, the earliest here wins, except
// that a decision is `expired` only if nothing else applies.
pub table Refusal | status: u16 {
  unauthorized    | 401
  too_large       | 413
  not_found       | 404
  forbidden       | 403
  missing         | 400
  malformed       | 400
  duplicate       | 409
  void            | 409
  expired         | 409
  exhausted       | 409
  undecided       | 409
  in_full         | 409
  no_appeal       | 409
  decided         | 409
  limit           | 409
}

pub fn Refusal.to_error(self) -> error.Error { error.new(@status, code: "{self}") }

// Makes the reply for every failure, including the library's own.
pub fn respond(_request: Request, failure: error.Error) -> Response {
  if in_spec_terms(failure) is some(refusal) { return error_reply(refusal.status, refusal.name) }
  error_reply(failure.status, word_beyond_spec(failure.status))
}

// Returns none for a failure that the spec has no word for, such as a full disk.
fn in_spec_terms(failure: error.Error) -> Refusal? {
  by_library = http.refusal_of(failure) else return Refusal.from_name(failure.client_code())
  match by_library {
    // The library signs nobody in for a call that another site's page may have forged.
    :not_signed_in | :cross_site => :unauthorized
    :too_large => :too_large
    :no_route | :wrong_method | :bad_path | :bad_param => :not_found
    :malformed if failure.status == 400 => :malformed
    else => none
  }
}

table word_beyond_spec(status: u16) -> Str {
  400..=499 => "refused"
  503       => "unavailable"
  507       => "full"
  else      => "internal"
}

fn error_reply(status: u16, word: Str) -> Response {
  http.json(status, json.object().put("error", word).finish())
}
