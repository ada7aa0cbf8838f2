// How well each standard is met for an area's residents, and just where it isn't.
import icons { Icon }
import ../navigation
import ../rules/area { Area }
import ../rules/block { Id }
import ../rules/figures { counted, grouped, hectares }
import ../rules/level { Level }
import ../rules/provision { Provision, provision_for }
import ../rules/standard { Standard }
import ../workspace
import ./reserving { ReserveMenu }
import ./shared_places { OffersMenu, SharedPlaces }
import ./symbols { Emblem }

// `inspected` is the standard whose card is open, and which the map is showing.
pub view Amenities(area: Area, edit inspected: Id?) {
  if workspace.plan.standards.is_empty() {
    <p class="muted">
      "There are no standards to meet yet. "
      <button class="link" on.click={navigation.show(:standards)}>"Enter them"</button>
    </p>
  }
  for level in Level.all.reversed() key level {
    standards = workspace.plan.standards.filter(standard => standard.level == level)
    if standards.is_empty() { continue }

    // An amenity that's provided at a higher level is shown for all of the area around this one.
    scope = workspace.plan.town.around(area.id, level) else area
    <section class="level" class.higher={level.is_above(area.level)}>
      <h3 class="eyebrow">{level_title(level, area, scope)}</h3>
      for standard in standards {
        is_open = @inspected == standard.id
        <Card
          scope={scope}
          standard={standard}
          is_open={is_open}
          on.toggle={@inspected = if is_open { none } else { standard.id }}
        />
      }
    </section>
  }
}

fn level_title(level: Level, area: Area, scope: Area) -> Text {
  if level.is_above(area.level) { return "For all of {scope.name}" }
  if level == area.level { "For this {level.noun}" } else { "For each {level.noun}" }
}

view Card(scope: Area, standard: Standard, is_open: Bool, on.toggle) {
  live found = provision_for(scope, standard, workspace.transfers)

  <article class="amenity" class.open={is_open} data-category={standard.category}>
    <button
      class="plain top"
      aria-label="{standard.name}, {verdict_of(@found)}"
      aria-expanded={is_open}
      on.click={on.toggle()}
    >
      <Emblem category={standard.category}/>
      <span class="name">
        {standard.name}
        <small>"{hectares(standard.land)} ha for every {grouped(standard.serves)}"</small>
      </span>
      <span
        class="verdict"
        class.short={@found.sites_short > 0}
        class.met={@found.sites_short == 0}
      >
        if @found.residents() == 0 {
          <small>{verdict_of(@found)}</small>
        } else {
          {verdict_of(@found)}
        }
        if @found.sites_short > 0 {
          <small>"{hectares(@found.sites_short * standard.land)} ha"</small>
        }
      </span>
      <Icon name={icons.chevron_down} class="chevron"/>
    </button>
    <Coverage found={@found}/>
    if is_open {
      <Catchments scope={scope} standard={standard} found={@found}/>
    }
  </article>
}

fn verdict_of(found: Provision) -> Text {
  if found.residents() == 0 { return "No residents" }
  if found.sites_short == 0 { "Met" } else { "{counted(found.sites_short, "site")} short" }
}

view Coverage(found: Provision) {
  live whole = F64(max(found.residents(), 1))

  <div class="coverage" aria-hidden="true">
    <span class="existing" style.width="{100.0 * F64(found.by_existing) / @whole}%"></span>
    <span class="reserved" style.width="{100.0 * F64(found.by_reserved) / @whole}%"></span>
  </div>
}

view Catchments(scope: Area, standard: Standard, found: Provision) {
  <dl class="served">
    <div><dt>"Served now"</dt><dd>{grouped(found.by_existing)}</dd></div>
    <div><dt>"By reserved sites"</dt><dd>{grouped(found.by_reserved)}</dd></div>
    <div>
      <dt>"Unserved"</dt><dd class.short={found.unserved > 0}>{grouped(found.unserved)}</dd>
    </div>
  </dl>
  <ul class="catchments">
    for catchment in scope.areas_at(standard.level) key catchment.id {
      own = provision_for(catchment, standard, workspace.transfers)
      <li>
        <span class="name">
          {workspace.full_name(catchment.id)}
          <small class.short={own.unserved > 0}>
            {balance(own)}
            if own.sites_short > 0 {
              ", " <span class="unbroken">"{counted(own.sites_short, "site")} short"</span>
            }
          </small>
        </span>
        if own.sites_short > 0 {
          <ReserveMenu catchment={catchment} standard={standard}/>
          if standard.level != :town { <OffersMenu catchment={catchment} standard={standard}/> }
        }
        <SharedPlaces catchment={catchment} standard={standard}/>
      </li>
    }
  </ul>
  if found.spare > 0 and found.unserved > 0 {
    <p class="note">
      "There's spare capacity for {grouped(found.spare)}, but it can't serve another {standard.level.noun} unless it's shared."
    </p>
  }
}

// How one catchment stands, in a few words.
pub fn balance(found: Provision) -> Text {
  if found.unserved > 0 { return "{grouped(found.unserved)} unserved" }
  if found.spare > 0 { "{grouped(found.spare)} to spare" } else { "nobody unserved" }
}
