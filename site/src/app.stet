// A town plan outline, which works out the schools, parks and clinics that still need land.
import icons { Icon }
import extra/panes { Pane, Panes }
import widgets/dialog
import widgets/toasts
import widgets/tooltips
import ./views/dialogs { Dialogs }
import ./views/outline { Outline }
import ./views/plan_screen { PlanScreen }
import ./workspace

const columns = [
  Pane { label: "Outline", size: 290, least: 220, most: 560 },
  Pane { label: "Plan", least: 400 },
]

view Page() {
  <div class="app">
    <TopBar/>
    <div class="body">
      <Panes panes={columns}>
        view pane(index) {
          if index == 0 { <Outline/> } else { <main><PlanScreen/></main> }
        }
      </Panes>
    </div>
    <Dialogs/>
    <dialog.ConfirmDialog/>
    <toasts.ToastList/>
    <tooltips.Tooltips/>
  </div>
}

view TopBar() {
  <header class="top-bar">
    <span class="title">
      <img src="/icon.svg" alt=""/> <span>"Neighborhoods and Their Amenities"</span>
    </span>
    <div class="tools">
      <button
        class="ghost icon"
        aria-label="Undo"
        data-tip="Undo"
        disabled={not workspace.can_undo}
        on.click={workspace.undo()}
      >
        <Icon name={icons.undo_2}/>
      </button>
      <button
        class="ghost icon"
        aria-label="Redo"
        data-tip="Redo"
        disabled={not workspace.can_redo}
        on.click={workspace.redo()}
      >
        <Icon name={icons.redo_2}/>
      </button>
    </div>
  </header>
}
