// The sketch map of the town. The outline offers all that it does to someone using the keyboard.
import page
import ../prompts
import ../rules/area { Area }
import ../rules/figures { counted, grouped }
import ../rules/provision { Provision, provision_for }
import ../rules/sketch { Box, Shape, shapes_in }
import ../rules/standard { Standard }
import ../workspace
import ./amenities { balance }
import ./block_plot { BlockPlot }
import ./map_drag

// With a `lens`, the map shows where that standard is met and where it's short.
pub view TownMap(lens: Standard?) {
  var sheet = Box { x: 0.0, y: 0.0, width: 0.0, height: 0.0 }
  var is_zoomed = false

  live sector = workspace.plan.town.around(workspace.selected.id, :sector)
  live shown = if @is_zoomed { @sector else workspace.plan.town } else { workspace.plan.town }
  live areas = Map.of(@shown.outline(), area => (area.id, area))

  // An order that regrouping doesn't change lets each shape glide to its new place.
  live shapes = shapes_in(@shown, @sheet).sorted_by(shape => (Int(shape.level), shape.id))

  task measure {
    await page.watch_rect("#map", rect => {
      if rect is some(found) {
        @sheet = Box { ..@sheet, width: found.width, height: found.height }
      }
    })
  }

  <figure>
    <div id="map" role="group" aria-label="Sketch map">
      if @shapes.is_empty() {
        <NoLand area={@shown}/>
      } else if @sheet.width > 0.0 {
        for shape in @shapes {
          area = @areas.get(shape.id) else continue
          <AreaShape
            area={area}
            shape={shape}
            lens={lens}
            on.click={map_drag.click(shape.id)}
            on.pointerdown={map_drag.press(shape, event)}
            on.pointermove={map_drag.move(@shapes, event)}
            on.pointerup={map_drag.release()}
            on.pointercancel={map_drag.cancel()}
          />
        }
      }
    </div>
    <map_drag.DragLabel/>
    <figcaption>
      <span class="key"><span class="swatch existing"></span> "Existing site"</span>
      <span class="key"><span class="swatch reserved"></span> "Reserved site"</span>
      if lens is some(standard) {
        <span class="key"><span class="swatch lacking"></span> "Short"</span>
        <span class="key"><span class="swatch supplied"></span> "Met"</span>
        <strong class="note">{standard.name}</strong>
      } else {
        <span class="key"><span class="swatch built"></span> "Built homes"</span>
        <span class="note">"A sketch, sized by land"</span>
      }
      if @sector is some(around) {
        <button class="link" on.click={@is_zoomed = not @is_zoomed}>
          if @is_zoomed { "Show the whole town" } else { "Zoom to {around.name}" }
        </button>
      }
    </figcaption>
  </figure>
}

view NoLand(area: Area) {
  live steps = if area.level == :town { "a sector, then a neighborhood" } else { "a neighborhood" }

  <div class="empty">
    <p>"{area.name} has no land yet. Add {@steps}, and then its blocks."</p>
    <button on.click={prompts.open(:paste_blocks)}>"Paste blocks from a spreadsheet"</button>
  </div>
}

view AreaShape(area: Area, shape: Shape, lens: Standard?, ...button) {
  live found = provision_around(area, lens)
  live state = @found.map(it => if it.unserved > 0 { "short" } else { "met" })
  live tip = "{workspace.full_name(area.id)}, {counted(area.residents(), "resident")}"

  <button
    class="plain shape"
    class.lifted={map_drag.lifted == area.id}
    class.target={map_drag.target == area.id}
    tabindex="-1"
    aria-label="{area.name} on the map"
    aria-current={area.id == workspace.selected.id}
    data-level={area.level}
    data-state={@state}
    data-tip={if map_drag.lifted is none { some(@tip) } else { none }}
    style.left="{shape.box.x}px"
    style.top="{shape.box.y}px"
    style.width="{shape.box.width}px"
    style.height="{shape.box.height}px"
    ...
  >
    if area.block is some(block) {
      <BlockPlot name={area.name} block={block} box={shape.box} lens={lens?.id}/>
    } else if shape.box.has_room_for_title() or area.parts.is_empty() {
      <span class="title">
        <span class="name">{area.name}</span>
        if @found is some(own) and lens?.level == area.level {
          <span class="balance">{balance(own)}</span>
        } else {
          <span class="people">{grouped(area.residents())}</span>
        }
      </span>
    }
  </button>
}

// How the catchment that an area is in stands. It's none for an area that spans several.
fn provision_around(area: Area, lens: Standard?) -> Provision? {
  standard = try lens
  catchment = try workspace.plan.catchment_around(area.id, standard)
  provision_for(catchment, standard, workspace.transfers)
}
