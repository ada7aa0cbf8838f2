import ./example { example_plan }
import ./schedule { schedule_for, to_csv }
import ./samples { facility, school, clinic, sharing, small_plan }

test "a plan reads back as it was written" {
  for plan in [example_plan(), Plan("Empty")] { expect from_text(to_text(plan)) == plan }
}

// The page's first version wrote this.
const first_file = `{"town":{"id":0,"name":"T","level":"town","parts":[{"id":1,"name":"S","level":"sector","parts":[{"id":2,"name":"N","level":"neighborhood","parts":[{"id":3,"name":"B","level":"block","block":{"layout":{"size":90000,"roads":10000,"planned_housing":60000,"density":100,"household":50,"is_built":false},"sites":[{"name":"School","status":"reserved","standard":901,"capacity":5000,"land":4000},{"name":"Old School","status":"existing","standard":901,"capacity":777,"land":2000}]},"parts":[]}]}]}]},"standards":[{"id":901,"name":"School","category":"school","level":"neighborhood","serves":5000,"land":4000}]}`

test "a file that a planner already has is opened, and saved as it was" {
  plan = from_text(first_file) else panic("it wasn't opened")
  expect plan.town.residents() == 3000 and plan.standards == [school]
  expect to_text(plan) == first_file
}

const first_schedule = """
  ""
  Land use
  Area,Level,Housing,Roads,Amenities,Unassigned,Size,Homes,Residents
  T,Town,6.0000,1.0000,0.6000,1.4000,9.0000,600,3000
  S,Sector,6.0000,1.0000,0.6000,1.4000,9.0000,600,3000
  N,Neighborhood,6.0000,1.0000,0.6000,1.4000,9.0000,600,3000
  B,Block,6.0000,1.0000,0.6000,1.4000,9.0000,600,3000
  ""
  Amenity land
  Amenity,Existing,Reserved,Together,Sites to find,Land to find
  School,0.2000,0.4000,0.6000,0,0.0000
  All amenities,0.2000,0.4000,0.6000,0,0.0000
  ""
  Still to find
  Area,Amenity,Residents,Unserved,Sites to find,Land to find
  ""
  Sites
  Site,Status,Block,Serves,Capacity,Land
  School,reserved,B,N,5000,0.4000
  Old School,existing,B,N,777,0.2000
  """

test "a file from before there were shares has the schedule that it had then" {
  plan = from_text(first_file) else panic("it wasn't opened")
  expect to_csv("T", schedule_for(plan, plan.town)).lines()[1..] == first_schedule.lines()
}

test "a file that was edited to break a rule isn't opened" {
  var plan = small_plan()
  plan.add_site(3, school.reserved_site())
  plan.add_site(3, facility(clinic, 777))
  text = to_text(plan)
  for (written, edited) in [
    (`"land":2000`, `"land":90000`),  // The facility is larger than its block.
    (`"planned_housing":60000`, `"planned_housing":80001`),
    (`"capacity":777`, `"capacity":-1`),
    (`"capacity":5000`, `"capacity":50000`),  // A reserved site serves more than its standard.
    (`"standard":902`, `"standard":5`),
    (`"id":902`, `"id":901`),
    (`"id":4,`, `"id":3,`),
    (`"name":"Fort","level":"neighborhood"`, `"name":"Fort","level":"sector"`),
    (`"serves":8000`, `"serves":0`),
  ] {
    expect text.contains(written)
    expect from_text(text.replace(written, edited)) is none
  }
}

test "a file whose outermost area isn't a town isn't opened" {
  text = to_text(Plan("Empty"))
  expect from_text(text.replace(`"level":"town"`, `"level":"sector"`)) is none
}

test "shares read back, and a file whose shares break a rule isn't opened" {
  var plan = small_plan()
  plan.add_site(3, sharing(facility(school, 777), [(5, 700), (8, 77)]))
  plan.add_site(9, sharing(clinic.reserved_site(), [(1, 8000)]))
  text = to_text(plan)
  expect from_text(text) == plan
  for (written, edited) in [
    (`"places":77}`, `"places":78}`),  // The shares exceed the capacity.
    (`"places":8000`, `"places":8001`),
    (`"places":77}`, `"places":0}`),
    (`"places":77}`, `"places":-1}`),
    (`"places":77}`, `"places":2.5}`),
    (`"to":5`, `"to":2`),  // It's the site's own area.
    (`"to":1`, `"to":7`),
    (`"to":5`, `"to":55`),  // There's no such area.
    (`"to":5`, `"to":7`),   // It's at another level.
    (`"to":5`, `"to":6`),
    (`"to":5`, `"to":8`),  // One area has two shares.
    (`"standard":901,`, ""),
  ] {
    expect text.contains(written)
    expect from_text(text.replace(written, edited)) is none
  }
}
