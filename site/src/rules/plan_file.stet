// A plan as text, for the browser's storage and for files.
import json
import ./plan { Plan, SavedPlan }

pub fn to_text(plan: Plan) -> Text { write_saved(plan.saved()) }

// Returns none for anything but a plan that the page could have made. Decoding tests the claims of
// its parts, such as that a block's sites fit, and restoring tests those of the whole.
pub fn from_text(text: Str) -> Plan? { (try json.try_decode<SavedPlan>(text)).restored() }

// The browser's storage holds a SavedPlan, and takes these two.
pub fn write_saved(saved: SavedPlan) -> Text {
  json.encode_deep(saved) catch _ { panic("a plan has only four levels") }
}

pub fn read_saved(text: Str) -> SavedPlan? { from_text(text)?.saved() }
