// The steps and readings that several files of page tests use.
import test_tabs { BrowserTab, css, open_blank_tab, wait }
import ./rules/block { Id, Places, Share }
import ./rules/plan { Plan, sites_in }
import ./rules/plan_file

// The plan goes where earlier versions saved it, since a blank tab can't write to `:unsent`.
pub fn open_plan(plan: Plan) -> BrowserTab {
  tab = open_blank_tab()
  tab.store(:local, "plan", plan_file.to_text(plan))
  tab.visit("/")
  tab
}

// Gives the Open button a file that has this text.
pub fn open_file(tab: BrowserTab, text: Str) {
  tab.add_file("plan.json", "application/json", text.bytes)
  tab.type(css("input[type=file]"), "plan.json")
}

pub fn id_of(plan: Plan, name: Str) -> Id {
  plan.town.outline().first_where(area => area.name == name)?.id else panic("it isn't there")
}

// The first site in a block gives these places to these areas.
pub fn with_shares(take plan: Plan, block: Str, gifts: [(Str, Places)]) -> Plan {
  place = sites_in(plan.town.find(id_of(plan, block)) else panic("it's there"))[0].place
  shares = gifts.map(((name, places)) => Share { to: id_of(plan, name), places })
  plan.set_shares(place, shares)
  plan
}

// Only the selected area has a menu.
pub fn open_area_menu(tab: BrowserTab, name: Str) { tab.click("More for {name}") }

// Selects an area, and chooses from its menu.
pub fn choose_for_area(tab: BrowserTab, name: Str, item: Str) {
  tab.click(outline_row(name))
  open_area_menu(tab, name)
  tab.click(item)
}

// Selects A1 in the example town, and chooses from its school's menu.
pub fn choose_for_a1_school(tab: BrowserTab, item: Str) {
  tab.click(outline_row("A1"))
  tab.click("Change Zilla Parishad School in A1")
  tab.click(item)
}

// Drags one area over another on the map, and doesn't let go.
pub fn hold_over(tab: BrowserTab, from: Str, to: Str) {
  tab.point_at("{from} on the map", 12.0, 12.0)
  tab.pointer_down()
  tab.point_at("{to} on the map", 12.0, 12.0)
}

// How each catchment stands, on the card that's open.
pub fn balances_of(tab: BrowserTab) -> List<Text> { tab.texts(css(".catchments .name")) }

pub fn outline_row(name: Str) -> Text { css(".area-row .name", text: name) }

pub fn outline_of(tab: BrowserTab) -> List<Text> { tab.texts(css(".area-row")) }

pub fn area_names_of(tab: BrowserTab) -> List<Text> { tab.texts(css(".area-row .name")) }

pub fn sites_of(tab: BrowserTab) -> List<Text> { tab.texts(css(".site-name")) }

pub fn figures_of(tab: BrowserTab) -> List<Text> { tab.texts(css(".figures > div")) }

pub fn land_of(tab: BrowserTab) -> List<Text> { tab.texts(css(".sum > div")) }

// The town's size, and then its residents and its sites to find. The town has to be selected.
pub fn town_of(tab: BrowserTab) -> (Text, Text) {
  expect tab.texts(css("h1")) == area_names_of(tab)[..1]
  (land_of(tab)[4], outline_of(tab)[0])
}

pub fn expect_example_town(tab: BrowserTab) {
  expect town_of(tab) == ("Size 134.90 ha", "Navagram 44,429 people 31 short")
  expect figures_of(tab) == [
    "Residents 44,429 in 17 blocks",
    "Homes 9,873 all as planned",
    "Land to find 23.56 ha for 31 sites",
  ]
}

pub fn card(name: Str) -> Text { css(".amenity .top", showing: name) }

pub fn cards_of(tab: BrowserTab) -> List<Text> { tab.texts(css(".amenity .top")) }

// The pixels between a button and the bottom of its dialog, once that has slid into place.
pub fn room_below_buttons(tab: BrowserTab, label: Str) -> F64 {
  wait(1s)
  dialog = tab.bounding_box(css("dialog", showing: label))
  button = tab.bounding_box(css("dialog button", text: label))
  dialog.y + dialog.height - (button.y + button.height)
}
