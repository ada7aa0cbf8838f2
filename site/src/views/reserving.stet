// Reserving land: a site at a time, or for all of an area's shortfalls at once.
import icons { Icon }
import widgets/menus
import widgets/toasts
import ../prompts
import ../rules/area { Area }
import ../rules/figures { counted }
import ../rules/provision { sites_to_find }
import ../rules/releasing { release_spare_sites }
import ../rules/reservations { Candidate, candidates }
import ../rules/standard { Standard }
import ../workspace

pub view ReserveMenu(catchment: Area, standard: Standard) {
  <menus.Menu class="small" aria-label="Reserve a site in {workspace.full_name(catchment.id)}">
    view label() { "Reserve" <Icon name={icons.chevron_down}/> }
    found = candidates(catchment, standard)
    for candidate in found {
      <menus.MenuItem on.click={reserve(candidate, standard)}>
        "In {workspace.full_name(candidate.block)} "
        <Cost candidate={candidate}/>
      </menus.MenuItem>
    }
    if found.is_empty() {
      <menus.MenuItem disabled>"No block here has room"</menus.MenuItem>
    }
  </menus.Menu>
}

pub view ReserveHereMenu(block: Area) {
  <menus.Menu class="small">
    view label() { "Reserve a site" <Icon name={icons.chevron_down}/> }
    for standard in workspace.plan.standards {
      if candidates(block, standard).first() is some(candidate) {
        <menus.MenuItem on.click={reserve(candidate, standard)}>
          "{standard.name} " <Cost candidate={candidate}/>
        </menus.MenuItem>
      } else {
        <menus.MenuItem disabled>
          "{standard.name} " <small class="cost">"no room"</small>
        </menus.MenuItem>
      }
    }
  </menus.Menu>
}

view Cost(candidate: Candidate) {
  <small class="cost" class.short={candidate.homes_lost > 0}>
    if candidate.homes_lost == 0 {
      "costs no homes"
    } else {
      "costs {counted(candidate.homes_lost, "home")}"
    }
  </small>
}

fn reserve(candidate: Candidate, standard: Standard) {
  workspace.change(plan => plan.add_site(candidate.block, standard.reserved_site())) catch refusal {
    toasts.show(refusal.explanation(), kind: :warning)
  }
}

pub view LandOffers(area: Area) {
  live short = sites_to_find(area, workspace.plan.standards, workspace.transfers)
  live spare = spare_sites(area)

  if @short > 0 {
    <button class="primary" on.click={prompts.open(:find_land(area))}>
      <Icon name={icons.land_plot}/>
      "Find land for {counted(@short, "site")}"
    </button>
  }
  if @spare > 0 {
    <p class="spare">
      <span>"{counted(@spare, "reserved site is", "reserved sites are")} no longer needed."</span>
      <button
        class="small"
        on.click={_ = workspace.change(plan => release_spare_sites(edit plan, area))}
      >
        if @spare == 1 { "Release it" } else { "Release them" }
      </button>
    </p>
  }
}

fn spare_sites(area: Area) -> Int {
  var trial = copy workspace.plan
  release_spare_sites(edit trial, area)
}
