// A plan as text, for the browser's storage and for files.
import json
import ./plan { Plan }

pub fn to_text(plan: Plan) -> Text {
  json.encode_deep(plan) catch _ { panic("a plan has only four levels") }
}

// Returns none for anything but a plan that the page could have made. Decoding tests the claims of
// each type, such as that a block's sites fit, and the rest is tested here.
pub fn from_text(text: Str) -> Plan? {
  plan = try json.try_decode<Plan>(text)
  if has_distinct_ids(plan) and sites_match_standards(plan) { plan } else { none }
}

fn has_distinct_ids(plan: Plan) -> Bool {
  ids = plan.town.outline().map(area => area.id)
  Set.of(ids).size == ids.size
}

fn sites_match_standards(plan: Plan) -> Bool {
  plan.town.areas_at(:block).flat_map(area => area.block?.sites else []).all(site => {
    standard = plan.standard(site.standard)
    match site.status {
      :existing => site.standard is none or standard is not none
      :reserved => standard?.reserved_site() == site
    }
  })
}
