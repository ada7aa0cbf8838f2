// Which dialog is open, if any. A prompt can hold copies of parts of the plan, because dialogs
// are modal, and a change from another tab closes them.
import ./rules/area { Area }

pub type Prompt = | find_land(Area)

pub var current: Prompt? = none

pub fn open(prompt: Prompt) { @current = prompt }

pub fn close() { @current = none }
