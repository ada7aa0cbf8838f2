// The screen on which a planner works: the selected area, its land and what it's short of.
import ../prompts
import ../rules/block { Id }
import ../workspace
import ./amenities { Amenities }
import ./area_actions { AreaActions }
import ./heading { Heading }
import ./reserving { LandOffers }
import ./sites { Sites }
import ./summary { Figures, LandSum }
import ./town_map { TownMap }

pub view PlanScreen() {
  var inspected: Id? = none

  <div class="plan-screen">
    <div class="area">
      <Heading area={workspace.selected}><AreaActions area={workspace.selected}/></Heading>
      <Figures area={workspace.selected}/>
      <TownMap lens={workspace.plan.standard(@inspected)}/>
      <LandSum land={workspace.selected.land()}/>
    </div>
    <aside aria-label="Amenities">
      if workspace.is_example and workspace.selected.level == :town { <Welcome/> }
      <LandOffers area={workspace.selected}/>
      if workspace.selected.level == :block { <Sites area={workspace.selected}/> }
      <Amenities area={workspace.selected} inspected={edit @inspected}/>
      if workspace.selected.level == :neighborhood { <Sites area={workspace.selected}/> }
    </aside>
  </div>
}

view Welcome() {
  <p class="welcome">
    "This is an example town. Try dragging block D3 into Neem Bagh, or open an amenity to see where it's short. "
    <button class="link" on.click={prompts.open(:help)}>"More help"</button>
  </p>
}
