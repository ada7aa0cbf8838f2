// Helpers for page tests.
import test_tabs { BrowserTab, css, open_blank_tab, wait }
import ./rules/block { Id, Places, Share }
import ./rules/plan { Plan, sites_in }
import ./rules/plan_file

// The plan goes where earlier versions saved it, since a blank tab can't write to `:unsent`.
pub fn open_plan(plan: Plan) -> BrowserTab {
  tab = open_blank_tab()
  tab.store(:local, "plan", plan_file.to_text(plan))
  tab.visit("/")
  tab
}

pub fn id_of(plan: Plan, name: Str) -> Id {
  plan.town.outline().first_where(area => area.name == name)?.id else panic("it isn't there")
}

// The first site in a block gives these places to these areas.
pub fn with_shares(take plan: Plan, block: Str, gifts: [(Str, Places)]) -> Plan {
  place = sites_in(plan.town.find(id_of(plan, block)) else panic("it's there"))[0].place
  shares = gifts.map(((name, places)) => Share { to: id_of(plan, name), places })
  plan.set_shares(place, shares)
  plan
}

// How each catchment stands, on the card that's open.
pub fn balances_of(tab: BrowserTab) -> List<Text> { tab.texts(css(".catchments .name")) }

pub fn outline_row(name: Str) -> Text { css(".area-row .name", text: name) }

pub fn outline_of(tab: BrowserTab) -> List<Text> { tab.texts(css(".area-row")) }

pub fn figures_of(tab: BrowserTab) -> List<Text> { tab.texts(css(".figures > div")) }

pub fn land_of(tab: BrowserTab) -> List<Text> { tab.texts(css(".sum > div")) }

pub fn card(name: Str) -> Text { css(".amenity .top", showing: name) }

pub fn cards_of(tab: BrowserTab) -> List<Text> { tab.texts(css(".amenity .top")) }

// The pixels between a button and the bottom of its dialog, once that has slid into place.
pub fn room_below_buttons(tab: BrowserTab, label: Str) -> F64 {
  wait(1s)
  dialog = tab.bounding_box(css("dialog", showing: label))
  button = tab.bounding_box(css("dialog button", text: label))
  dialog.y + dialog.height - (button.y + button.height)
}
