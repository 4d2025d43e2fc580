// The JSON that the scripts post.
import json { Json }

pub const van_rates =
  `{"annual_base_cents":{"van":365000},"territories":["city"],"factor_tables":[],`
    + `"minimum_earned_percent":25}`

pub fn policy_body(number: Str, starts: Str) -> Text {
  json.object().put("number", number).put("starts", starts).finish()
}

// Unless it says otherwise, this adds a van that `van_rates` charges $3,060 on a policy for 2027.
pub data Change {
  kind: Text = "add",
  vin: Text,
  class: Text = "van",
  territory: Text = "city",
  effective: Text = "2027-03-01",
}

pub Change is Json { kind as "type" }

pub fn quote_body(changes: List<Change>) -> Text { json.object().put("changes", changes).finish() }
