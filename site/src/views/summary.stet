// The selected area's main figures, and how its land is used.
import ../rules/area { Area }
import ../rules/figures { counted, grouped, hectares, percentages, tenths }
import ../rules/land { Land, Use }
import ../rules/provision { land_to_find, sites_to_find }
import ../workspace

pub view Figures(area: Area) {
  live sites = sites_to_find(area, workspace.plan.standards, workspace.transfers)
  live given_up = area.homes_given_up()

  <dl class="figures">
    <div>
      <dt>"Residents"</dt>
      <dd class="value">{grouped(area.residents())}</dd>
      if area.block is some(block) {
        <dd>"{tenths(block.layout.household)} to a home"</dd>
      } else {
        <dd>"in {counted(area.areas_at(:block).size, "block")}"</dd>
      }
    </div>
    <div>
      <dt>"Homes"</dt>
      <dd class="value">{grouped(area.homes())}</dd>
      <dd>
        if @given_up > 0 { "{grouped(@given_up)} given up for sites" } else { "all as planned" }
      </dd>
    </div>
    if area.block is some(block) {
      <div>
        <dt>"Room for sites"</dt>
        <dd class="value">"{hectares(block.room())} ha"</dd>
        <dd>
          if block.layout.is_built { "its homes are built" } else { "if homes give way" }
        </dd>
      </div>
    } else {
      <div>
        <dt>"Land to find"</dt>
        <dd class="value" class.short={@sites > 0} class.met={@sites == 0}>
          "{hectares(land_to_find(area, workspace.plan.standards, workspace.transfers))} ha"
        </dd>
        <dd>
          if @sites > 0 { "for {counted(@sites, "site")}" } else { "nothing is short" }
        </dd>
      </div>
    }
  </dl>
}

// The four uses as a bar, and as a sum that comes to the area's size.
pub view LandSum(land: Land) {
  live percents = percentages(Use.all.map(use => land.used_for(use)))

  <section class="land" aria-label="Land use">
    <div class="bar" aria-hidden="true">
      for index, use in Use.all key use {
        <span data-use={use} style.width="{F64(@percents[index]) / 10.0}%"></span>
      }
    </div>
    <dl class="sum">
      for index, use in Use.all key use {
        <div>
          <dt><span class="swatch" data-use={use}></span> {use.label}</dt>
          <dd>{hectares(land.used_for(use))} " " <small>"{tenths(@percents[index])}%"</small></dd>
        </div>
      }
      <div>
        <dt>"Size"</dt>
        <dd>"{hectares(land.size)} ha"</dd>
      </div>
    </dl>
  </section>
}
