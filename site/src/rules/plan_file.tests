import ./example { example_plan }
import ./samples { facility, school, clinic, small_plan }

test "a plan reads back as it was written" {
  for plan in [example_plan(), Plan("Empty")] { expect from_text(to_text(plan)) == plan }
}

test "a file that was edited to break a rule isn't opened" {
  var plan = small_plan()
  plan.add_site(3, school.reserved_site())
  plan.add_site(3, facility(clinic, 777))
  text = to_text(plan)
  for (written, edited) in [
    (`"land":2000`, `"land":90000`),  // The facility is larger than its block.
    (`"planned_housing":60000`, `"planned_housing":80001`),
    (`"capacity":777`, `"capacity":-1`),
    (`"capacity":5000`, `"capacity":50000`),  // A reserved site serves more than its standard.
    (`"standard":902`, `"standard":5`),
    (`"id":902`, `"id":901`),
    (`"id":4,`, `"id":3,`),
    (`"name":"Fort","level":"neighborhood"`, `"name":"Fort","level":"sector"`),
    (`"serves":8000`, `"serves":0`),
  ] {
    expect text.contains(written)
    expect from_text(text.replace(written, edited)) is none
  }
}
