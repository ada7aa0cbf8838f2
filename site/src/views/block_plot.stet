// One block of the map: its housing, its sites and its unassigned land, with roads round them.
import ../rules/block { Block, Id, Site }
import ../rules/figures { hectares }
import ../rules/sketch { Box, plot_of }
import ../workspace
import ./symbols { Symbol }

// With a `lens`, the sites of other standards fade.
pub view BlockPlot(name: Str, block: Block, box: Box, lens: Id?) {
  live plot = plot_of(block, box.width, box.height)

  <Patch class="housing" class.built={block.layout.is_built} box={@plot.inside}>
    if @plot.unassigned is some(spare) { <Patch class="unassigned" box={spare}></Patch> }
    for index, (site, site_box) in @plot.sites key index {
      category = workspace.plan.standard(site.standard)?.category
      <Patch
        class="site"
        class.faded={lens is not none and site.standard != lens}
        box={site_box}
        data-status={site.status}
        data-category={category?.name else "other"}
        data-tip={caption(site)}
      >
        <Symbol category={category}/>
      </Patch>
    }
    if @plot.inside.width >= 32.0 and @plot.inside.height >= 22.0 {
      <span class="name">{name}</span>
    }
  </Patch>
}

view Patch(box: Box, children: view(), ...span) {
  <span
    style.left="{box.x}px"
    style.top="{box.y}px"
    style.width="{box.width}px"
    style.height="{box.height}px"
    ...
  >
    children()
  </span>
}

fn caption(site: Site) -> Text { "{site.name}, {site.status.name}, {hectares(site.land)} ha" }
