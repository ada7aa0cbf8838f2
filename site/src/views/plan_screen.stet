// The screen on which a planner works: the selected area, its land and what it's short of.
import ../workspace
import ./heading { Heading }
import ./summary { Figures, LandSum }
import ./town_map { TownMap }

pub view PlanScreen() {
  <div class="plan-screen">
    <div class="area">
      <Heading area={workspace.selected}></Heading>
      <Figures area={workspace.selected}/>
      <TownMap/>
      <LandSum land={workspace.selected.land()}/>
    </div>
  </div>
}
