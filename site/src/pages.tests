// Helpers for page tests.
import test_tabs { BrowserTab, css, open_blank_tab }
import ./rules/plan { Plan }
import ./rules/plan_file

// The plan goes where earlier versions saved it, since a blank tab can't write to `:unsent`.
pub fn open_plan(plan: Plan) -> BrowserTab {
  tab = open_blank_tab()
  tab.store(:local, "plan", plan_file.to_text(plan))
  tab.visit("/")
  tab
}

pub fn outline_row(name: Str) -> Text { css(".area-row .name", text: name) }

pub fn outline_of(tab: BrowserTab) -> List<Text> { tab.texts(css(".area-row")) }

pub fn figures_of(tab: BrowserTab) -> List<Text> { tab.texts(css(".figures > div")) }

pub fn land_of(tab: BrowserTab) -> List<Text> { tab.texts(css(".sum > div")) }

pub fn cards_of(tab: BrowserTab) -> List<Text> { tab.texts(css(".amenity .top")) }
