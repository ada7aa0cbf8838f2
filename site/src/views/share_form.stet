// The form that adds, changes and ends a site's shares.
import icons { Icon }
import ../prompts
import ../rules/block { Id, Share }
import ../rules/entries { Mistake, ShareEntry, read_shares }
import ../rules/figures { counted, grouped }
import ../rules/plan { PlacedSite }
import ../rules/provision { Provision }
import ../rules/sharing { other_areas, outcomes, with_more }
import ../workspace
import ./form { FormDialog }
import ./sites { focus_site }

// It opens with the `suggested` places added to the site's shares.
pub view ShareForm(placed: PlacedSite, suggested: Share?) {
  var entries = first_entries(placed, suggested)
  var mistake: Mistake? = none

  live areas = other_areas(workspace.plan, placed)
  live unused = @areas.filter(id => not @entries.any(entry => entry.to == id))
  live catchment_id = workspace.plan.catchment_of(placed)?.id else workspace.plan.town.id

  fn save() {
    shares = read_shares(@entries, placed.site.capacity)
    workspace.change_quietly(plan => plan.set_shares(placed.place, shares)) catch refusal {
      fail Mistake { field: :places, message: refusal.explanation(), row: @entries.size - 1 }
    }

    prompts.close()

    // With no suggestion, the form came from the site's own menu.
    if suggested is none { focus_site(placed.place) }
  }

  fn add() {
    @entries.push(ShareEntry { to: @unused[0] })
    Window.focus("share-area-{@entries.size - 1}")
  }

  fn end(row: Size) {
    @entries.remove(row)
    @mistake = none
    Window.focus("add-share")
  }

  <FormDialog
    title="Share {placed.site.name}"
    accept="Save"
    mistake={@mistake}
    on.accept={save() catch found {
      @mistake = found
      Window.focus("share-places-{found.row}")
    }}
  >
    <p class="muted">
      "It stands in {workspace.full_name(placed.place.block)}, and has {counted(placed.site.capacity, "place")}. {workspace.full_name(@catchment_id)} keeps those that aren't shared."
    </p>
    <div class="share-rows">
      for row, entry in @entries key row {
        name = workspace.full_name(entry.to)
        <label>
          "Share with"
          <select id="share-area-{row}" value={edit @entries[row].to}>
            for id in @areas.filter(other => other == entry.to or @unused.has(other)) {
              <option value={id}>{workspace.full_name(id)}</option>
            }
          </select>
        </label>
        <label>
          "Places"
          <input
            id="share-places-{row}"
            aria-label="Places for {name}"
            inputmode="numeric"
            autocomplete="off"
            value={edit @entries[row].places}
          />
        </label>
        <button type="button" aria-label="End the share with {name}" on.click={end(row)}>
          "End"
        </button>
      }
    </div>
    <button
      id="add-share"
      type="button"
      class="small"
      disabled={@unused.is_empty()}
      on.click={add()}
    >
      <Icon name={icons.plus}/> "Add a share"
    </button>
    <Forecast placed={placed} entries={@entries}/>
  </FormDialog>
}

// A site that has no shares starts with a blank one.
fn first_entries(placed: PlacedSite, suggested: Share?) -> List<ShareEntry> {
  shares = if suggested is some(more) {
    with_more(placed.site.shares, more)
  } else {
    placed.site.shares
  }

  if shares.is_empty() {
    return [ShareEntry { to: other_areas(workspace.plan, placed)[0] }]
  }

  shares.map(share => ShareEntry.of(share))
}

view Forecast(placed: PlacedSite, entries: [ShareEntry]) {
  <ul class="forecast" role="status">
    for index, (line, is_short) in forecast(placed, entries) key index {
      <li class.short={is_short}>{line}</li>
    }
  </ul>
}

fn forecast(placed: PlacedSite, entries: [ShareEntry]) -> List<(Text, Bool)> {
  shares = read_shares(entries, placed.site.capacity) catch _ {
    most = grouped(placed.site.capacity)
    return [("Give each share from 1 to {most} places, to see how the areas would stand.", false)]
  }

  found = outcomes(workspace.plan, placed, shares) catch _ {
    return [("Together these are more places than it has.", true)]
  }

  found.map(((id, provision)) => (outcome(id, provision), provision.unserved > 0))
}

fn outcome(id: Id, found: Provision) -> Text {
  name = workspace.full_name(id)
  if found.unserved > 0 {
    return "{name} would have {grouped(found.unserved)} unserved, and be {counted(found.sites_short, "site")} short."
  }

  "{name} would be met, with {if found.spare > 0 { grouped(found.spare) } else { "none" }} to spare."
}
