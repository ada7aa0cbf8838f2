// Which dialog is open, if any. A prompt can hold copies of parts of the plan, because dialogs
// are modal, and a change from another tab closes them.
import ./rules/area { Area }
import ./rules/block { Share }
import ./rules/plan { PlacedSite }
import ./rules/standard { Standard }

pub type Prompt =
  | find_land(Area)
  | add_group(parent: Area)
  | rename(Area)
  | block(block_or_neighborhood: Area)
  | facility(within: Area, replaced: PlacedSite?)
  | shares(PlacedSite, suggested: Share?)
  | standard(edited: Standard?)
  | paste_blocks
  | help

pub var current: Prompt? = none

pub fn open(prompt: Prompt) { @current = prompt }

pub fn close() { @current = none }
