// A plan as text, for the browser's storage and for files.
import json
import ./plan { Plan, SavedPlan }

pub fn to_text(plan: Plan) -> Text { write_saved(plan.saved()) }

// Returns none for anything but a plan that the page could have made. Decoding tests the claims of
// each type, such as that a block's sites fit, and the rest is tested here.
pub fn from_text(text: Str) -> Plan? {
  plan = try (try json.try_decode<SavedPlan>(text)).restored()
  if sites_match_standards(plan) { plan } else { none }
}

// The browser's storage holds a SavedPlan, and takes these two.
pub fn write_saved(saved: SavedPlan) -> Text {
  json.encode_deep(saved) catch _ { panic("a plan has only four levels") }
}

pub fn read_saved(text: Str) -> SavedPlan? { from_text(text)?.saved() }

fn sites_match_standards(plan: Plan) -> Bool {
  plan.town.areas_at(:block).flat_map(area => area.block?.sites else []).all(site => {
    standard = plan.standard(site.standard)
    match site.status {
      :existing => site.standard is none or standard is not none
      :reserved => standard?.reserved_site() == site
    }
  })
}
