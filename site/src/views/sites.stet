// The facilities and reserved sites in a block or a neighborhood.
import icons { Icon }
import widgets/menus
import widgets/toasts
import ../prompts
import ../rules/area { Area }
import ../rules/figures { grouped, hectares, listed }
import ../rules/plan { PlacedSite, SitePlace, sites_in }
import ../rules/sharing { other_areas }
import ../workspace
import ./reserving { ReserveHereMenu }
import ./symbols { Emblem }

pub view Sites(area: Area) {
  <section class="sites">
    <header>
      <h3 class="eyebrow">"Sites in this {area.level.noun}"</h3>
      if area.level == :block and not workspace.plan.standards.is_empty() {
        <ReserveHereMenu block={area}/>
      }
    </header>
    if area.sites().is_empty() {
      <p class="muted">"No facility stands here, and no land is reserved."</p>
    }
    <ul id="sites" tabindex="-1">
      // A site is only known by its position, which may be another's once its block's sites have
      // changed. So their rows then start afresh, and none keeps an open menu or the focus.
      for block in area.areas_at(:block) key (block.id, block.sites()) {
        for placed in sites_in(block) key placed.place { <SiteRow placed={placed}/> }
      }
    </ul>
  </section>
}

// Selects a site's block, and takes the focus to the site's menu.
pub fn go_to_site(place: SitePlace) {
  workspace.select(place.block)
  focus_site(place)
}

// Takes the focus to a site's menu, or to the list if the site isn't in it.
pub fn focus_site(place: SitePlace) {
  is_listed = workspace.selected.has(place.block)
  Window.focus(if is_listed { "site-{place.block}-{place.index}" } else { "sites" })
}

view SiteRow(placed: PlacedSite) {
  live site = placed.site
  live block_name = workspace.full_name(placed.place.block)
  live is_reserved = placed.site.status == :reserved

  fn remove() {
    workspace.change(plan => plan.remove_site(placed.place)) catch refusal {
      toasts.show(refusal.explanation(), kind: :warning)
    }
  }

  <li>
    <Emblem category={workspace.plan.standard(@site.standard)?.category}/>
    <span class="site-name">
      {@site.name}
      <small>
        "{if @is_reserved { "Reserved" } else { "Existing" }} in {@block_name}, {hectares(@site.land)} ha. {credit(placed)}"
      </small>
    </span>
    <menus.Menu
      id="site-{placed.place.block}-{placed.place.index}"
      class="ghost icon"
      aria-label="Change {@site.name} in {@block_name}"
    >
      view label() { <Icon name={icons.ellipsis}/> }
      <menus.MenuItem on.click={prompts.open(:facility(workspace.plan.town, placed))}>
        if @is_reserved { "Mark as built" } else { "Edit" }
      </menus.MenuItem>
      if @site.standard is not none { <ShareItem placed={placed}/> }
      <menus.MenuItem on.click={remove()}>
        if @is_reserved { "Release" } else { "Remove" }
      </menus.MenuItem>
    </menus.Menu>
  </li>
}

view ShareItem(placed: PlacedSite) {
  if other_areas(workspace.plan, placed).is_empty() {
    <menus.MenuItem disabled>"No area to share with"</menus.MenuItem>
  } else if placed.site.capacity == 0 {
    <menus.MenuItem disabled>"No places to share"</menus.MenuItem>
  } else {
    <menus.MenuItem on.click={prompts.open(:shares(placed, none))}>
      if placed.site.shares.is_empty() { "Share places" } else { "Change or end shares" }
    </menus.MenuItem>
  }
}

fn credit(placed: PlacedSite) -> Text {
  catchment = workspace.plan.catchment_of(placed) else return "It counts toward no standard."
  if placed.site.shares.is_empty() {
    return "For up to {grouped(placed.site.capacity)} in {catchment.name}."
  }

  own = workspace.shares.filter(share => share.source.place == placed.place)
  gifts = own.map(share => "{grouped(share.places)} to {workspace.full_name(share.to)}")
  "Keeps {grouped(placed.site.kept())} for {workspace.full_name(catchment.id)}, and gives {listed(gifts)}."
}
