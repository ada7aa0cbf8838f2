// On an open amenity card: the places that an area gives and receives, and those that it could
// have.
import icons { Icon }
import widgets/menus
import ../prompts
import ../rules/area { Area }
import ../rules/block { Share }
import ../rules/figures { counted, grouped }
import ../rules/plan { PlacedSite }
import ../rules/sharing { PlacedShare, offers }
import ../rules/standard { Standard }
import ../workspace
import ./sites { go_to_site }

pub view OffersMenu(catchment: Area, standard: Standard) {
  <menus.Menu class="small" aria-label="Share places with {workspace.full_name(catchment.id)}">
    view label() { "Share" <Icon name={icons.chevron_down}/> }
    found = offers(workspace.plan, catchment, standard)
    for offer in found key offer.source {
      <menus.MenuItem
        on.click={prompts.open(:shares(offer.source, Share {
          to: catchment.id,
          places: offer.places,
        }))}
      >
        "{address(offer.source)} " <small class="offered">{counted(offer.places, "place")}</small>
      </menus.MenuItem>
    }
    if found.is_empty() {
      <menus.MenuItem disabled>"No site elsewhere has places to spare"</menus.MenuItem>
    }
  </menus.Menu>
}

pub view SharedPlaces(catchment: Area, standard: Standard) {
  live shares = workspace.shares.filter(share => share.source.site.standard == standard.id)

  <Shares
    verb="Gives"
    shares={@shares.filter(share => share.from == catchment.id)}
    names_receiver={true}
  />
  <Shares
    verb="Receives"
    shares={@shares.filter(share => share.to == catchment.id)}
    names_receiver={false}
  />
}

view Shares(verb: Str, shares: [PlacedShare], names_receiver: Bool) {
  if shares.is_empty() { return }

  <div class="shared-places">
    <strong>"{verb} {counted(shares.sum(share => share.places), "place")}"</strong>
    for share in shares key (share.source.place, share.to) {
      <p>
        {grouped(share.places)}
        if names_receiver { " to {workspace.full_name(share.to)}" }
        " from "
        <button class="link" on.click={go_to_site(share.source.place)}>
          {address(share.source)}
        </button>
      </p>
    }
  </div>
}

fn address(placed: PlacedSite) -> Text {
  "{placed.site.name} in {workspace.full_name(placed.place.block)}"
}
