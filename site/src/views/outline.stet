// The town as a tree, in which areas are selected and regrouped.
import extra/tree_view
import extra/tree_view/movable
import extra/viewers/trees
import ../rules/area { Area }
import ../rules/figures { counted, grouped }
import ../rules/provision { sites_to_find }
import ../workspace

pub view Outline(on.select) {
  live items = trees.from_items([item_for(workspace.plan.town)])
  live shortfalls = Map.of(workspace.plan.town.outline(), area => {
    ("{area.id}", sites_to_find(area, workspace.plan.standards, workspace.transfers))
  })

  live tree = tree_view.tree(
    @items,
    selected: "{workspace.selected.id}",
    selects_branches: true,
    on.select: {
      workspace.select(value.to_int() else return)
      on.select()
    },
  )

  <section class="outline" aria-label="Outline">
    <header class="eyebrow" aria-hidden="true">
      <span>"Outline"</span>
      <span>"People"</span>
      <span>"Short"</span>
    </header>
    <movable.Movable tree={@tree} label="Areas" class="tree" on.move={regroup(value)}>
      view text(row) {
        <AreaRow row={row} sites_short={@shortfalls.get(row.id) else 0}/>
      }
    </movable.Movable>
    <p class="hint">"Drag a block or a neighborhood to regroup it."</p>
  </section>
}

view AreaRow(row: tree_view.Row, sites_short: Int) {
  <span class="area-row" data-depth={row.depth}>
    <span class="name">{row.label}</span>
    " "
    <span class="people">{row.detail} <span class="sr-only">" people"</span></span>
    " "
    <span class="count" class.is-short={sites_short > 0}>
      if sites_short > 0 {
        {grouped(sites_short)} <span class="sr-only">" short"</span>
      }
    </span>
  </span>
}

fn item_for(area: Area) -> trees.Item {
  trees.Item {
    id: "{area.id}",
    label: area.name,
    detail: grouped(area.residents()),
    children: area.parts.map(part => item_for(part)),
    is_branch: area.level != :block,
    starts_open: true,
  }
}

// A row that's dropped beside the town is offered to the town itself.
fn regroup(move: movable.Move) {
  id = move.id.to_int() else return
  workspace.regroup(id, move.parent?.to_int() else workspace.plan.town.id, move.before?.to_int())
}
