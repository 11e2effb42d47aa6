// What the changes that can be previewed have in common: a report, and a check of its fingerprint.
import codec
import error
import json { Json }
import sha256
import url
import server/http { Request }
import ../handover { Effect }

// `fingerprint` stands for what's proposed, what it replaces, and each meeting that doesn't stay.
pub data Report is Json {
  fingerprint: Text,
  stay: List<Effect>,
  move: List<Effect>,
  needs_rescheduling: List<Effect>,
}

pub fn report<Old: Json + Copy, New: Json + Copy>(
  replaced: Old,
  proposed: New,
  effects: [Effect],
) -> Report {
  move = effects.filter(it => it.outcome is :move)
  needs_rescheduling = effects.filter(it => it.outcome is :needs_rescheduling)
  summed_up = json.encode((replaced, proposed, move, needs_rescheduling))
  Report {
    fingerprint: codec.hex(sha256.sha256(summed_up)),
    stay: effects.filter(it => it.outcome is :stay),
    move,
    needs_rescheduling,
  }
}

pub data Confirmation { fingerprint: Text? }
pub Confirmation is http.Query { null_is_none = false }  // An empty one mustn't skip the check.

pub fn Confirmation.refuse_outdated(self, actual: Report) {
  if @fingerprint is some(previewed) and previewed != actual.fingerprint {
    fail error.conflict(
      "the effects are no longer those that were previewed",
      code: "preview_outdated",
    )
  }
}

// The library would ignore these, so a mistyped check would apply the change unchecked.
pub fn refuse_other_parameters(request: Request) {
  query = request.target().cut('?').1 else return
  other = url.parse_query(query).first_where(it => it.name != "fingerprint") else return
  refusal = error.bad_request("isn't a known query parameter", code: "unknown_name")
  fail error.with_field(refusal, other.name)
}
