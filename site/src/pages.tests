// Helpers for page tests.
import test_tabs { BrowserTab, css, open_blank_tab, wait }
import ./rules/plan { Plan }
import ./rules/plan_file

// The plan goes where earlier versions saved it, since a blank tab can't write to `:unsent`.
pub fn open_plan(plan: Plan) -> BrowserTab {
  tab = open_blank_tab()
  tab.store(:local, "plan", plan_file.to_text(plan))
  tab.visit("/")
  tab
}

pub fn outline_row(name: Str) -> Text { css(".area-row .name", text: name) }

pub fn outline_of(tab: BrowserTab) -> List<Text> { tab.texts(css(".area-row")) }

pub fn figures_of(tab: BrowserTab) -> List<Text> { tab.texts(css(".figures > div")) }

pub fn land_of(tab: BrowserTab) -> List<Text> { tab.texts(css(".sum > div")) }

pub fn card(name: Str) -> Text { css(".amenity .top", showing: name) }

pub fn cards_of(tab: BrowserTab) -> List<Text> { tab.texts(css(".amenity .top")) }

// The pixels between a button and the bottom of its dialog, once that has slid into place.
pub fn room_below_buttons(tab: BrowserTab, label: Str) -> F64 {
  wait(1s)
  dialog = tab.bounding_box(css("dialog", showing: label))
  button = tab.bounding_box(css("dialog button", text: label))
  dialog.y + dialog.height - (button.y + button.height)
}
