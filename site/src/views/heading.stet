// The selected area's name, under the names of the areas that hold it.
import ../rules/area { Area }
import ../workspace

pub view Heading(area: Area, children: view()) {
  <header class="heading">
    <div>
      <nav aria-label="Where this is">
        for outer in workspace.plan.town.trail(area.id) key outer.id {
          if outer.id == area.id {
            <span>{area.level.label}</span>
          } else {
            <button
              class="link"
              aria-label="Up to {outer.name}"
              on.click={workspace.select(outer.id)}
            >
              {outer.name}
            </button>
            <span aria-hidden="true">"›"</span>
          }
        }
      </nav>
      <h1>{area.name}</h1>
    </div>
    <div class="actions">children()</div>
  </header>
}
