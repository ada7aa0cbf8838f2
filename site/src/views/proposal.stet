// The dialog that shows where an area's missing sites could go, and what that would cost.
import widgets/dialog
import ../prompts
import ../rules/area { Area }
import ../rules/figures { counted, grouped, hectares }
import ../rules/provision { provision_for, sites_to_find }
import ../rules/reservations { Reservation }
import ../rules/siting { Proposal, most_sites_at_once, propose }
import ../rules/standard { Standard }
import ../workspace
import ./symbols { Emblem }

pub view ProposalDialog(area: Area) {
  live proposal = propose(workspace.plan, area)
  live after = @proposal.plan.area(area.id)
  live count = @proposal.reservations.size

  fn accept() {
    proposed = @proposal.plan
    prompts.close()
    workspace.change(plan => plan = proposed)
  }

  <dialog.Dialog aria-label="Find land" class="proposal" on.close={prompts.close()}>
    <h2>"Land for {area.name}"</h2>
    if @count > 0 {
      <p class="lead">{verdict(area, @after, @count)}</p>
      <dl class="effects">
        <Effect label="Homes" before={grouped(area.homes())} after={grouped(@after.homes())}/>
        <Effect
          label="Residents"
          before={grouped(area.residents())}
          after={grouped(@after.residents())}
        />
        <Effect
          label="Unassigned ha"
          before={hectares(area.land().unassigned)}
          after={hectares(@after.land().unassigned)}
        />
      </dl>
      <ul class="placements">
        for standard in workspace.plan.standards {
          own = @proposal.reservations.filter(reservation => reservation.standard.id == standard.id)
          if not own.is_empty() {
            <Placement area={area} standard={standard} reservations={own}/>
          }
        }
      </ul>
    }
    <Leftovers area={@after} reserved={@count} is_cut_short={@proposal.is_cut_short}/>
    <footer>
      <button on.click={prompts.close()}>"Cancel"</button>
      if @count > 0 {
        <button class="primary" autofocus on.click={accept()}>
          "Reserve {counted(@count, "site")}"
        </button>
      }
    </footer>
  </dialog.Dialog>
}

fn verdict(before: Area, after: Area, reserved: Int) -> Text {
  standards = workspace.plan.standards
  land = hectares(after.land().amenities - before.land().amenities)
  saved = sites_to_find(before, standards, workspace.transfers)
    - sites_to_find(after, standards, workspace.transfers)
    - reserved
  opening = "This reserves {land} ha. With the others in place, each site is where it costs the fewest homes without adding to a shortage."
  if saved <= 0 { return opening }
  "{opening} With fewer residents, {counted(saved, "other site is", "other sites are")} no longer needed."
}

view Effect(label: Str, before: Str, after: Str) {
  <div>
    <dt>{label}</dt>
    <dd>
      if before != after { <span class="muted">"{before} → "</span> } {after}
    </dd>
  </div>
}

view Placement(area: Area, standard: Standard, reservations: [Reservation]) {
  live places = area.areas_at(:block).filter_map(block => {
    count = reservations.count(reservation => reservation.block == block.id)
    name = workspace.full_name(block.id)
    match count {
      0 => none
      1 => name
      else => "{name} ×{count}"
    }
  })

  <li>
    <Emblem category={standard.category}/>
    <span><strong>{standard.name}</strong> " in {@places.join(", ")}"</span>
  </li>
}

view Leftovers(area: Area, reserved: Int, is_cut_short: Bool) {
  live lines = workspace.plan.standards.flat_map(standard => {
    area.areas_at(standard.level).filter_map(catchment => {
      short = provision_for(catchment, standard, workspace.transfers).sites_short
      if short == 0 { return none }
      name = workspace.full_name(catchment.id)
      "{standard.name}: {counted(short, "site")} of {hectares(standard.land)} ha in {name}"
    })
  })

  if is_cut_short {
    <p class="leftovers">
      // Sites that turn out to be spare are dropped after the search has stopped.
      if reserved < most_sites_at_once {
        "There are too many sites to find at once."
      } else {
        "This stops at {most_sites_at_once} sites."
      }
      " Check the standards, or find land again afterward."
    </p>
  } else if not @lines.is_empty() {
    <div class="leftovers">
      <strong>"This search found no room for these"</strong>
      <ul>
        for index, line in @lines key index { <li>{line}</li> }
      </ul>
      <small>
        "It doesn't try every arrangement. Reserve by hand, share places from another area, regroup the blocks, or add one that has open land."
      </small>
    </div>
  }
}
