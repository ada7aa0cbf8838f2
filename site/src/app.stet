// A town plan outline, which works out the schools, parks and clinics that still need land.
import extra/panes { Pane, Panes }
import widgets/dialog
import widgets/shortcuts
import widgets/tabs
import widgets/toasts
import widgets/tooltips
import ./navigation { Screen }
import ./views/dialogs { Dialogs }
import ./views/help
import ./views/outline { Outline }
import ./views/plan_screen { PlanScreen }
import ./views/schedule_screen { ScheduleScreen }
import ./views/standards_screen { StandardsScreen }
import ./views/toolbar { Toolbar }
import ./workspace

const columns = [
  Pane { label: "Outline", size: 290, least: 220, most: 560 },
  Pane { label: "Plan", least: 400 },
]

view Page() {
  var listener = shortcuts.Listener()

  <div
    class="app"
    on.keydown={if @listener.press(event, help.commands) is some(shortcut) { help.run(shortcut) }}
  >
    <TopBar/>
    if workspace.is_unreadable {
      <p class="alert warning" role="alert">
        "The plan in this browser couldn't be read, so this is the example. Open a saved copy if you have one."
      </p>
    }
    <div class="body">
      <Panes panes={columns}>
        view pane(index) {
          if index == 0 { <Outline on.select={navigation.show_area()}/> } else { <Screens/> }
        }
      </Panes>
    </div>
    <Dialogs/>
    <dialog.ConfirmDialog/>
    <toasts.ToastList/>
    <tooltips.Tooltips/>
  </div>
}

view Screens() {
  <main>
    <tabs.Panel id="screens" class="screen">
      match navigation.screen {
        :plan => <PlanScreen/>
        :schedule => <ScheduleScreen/>
        :standards => <StandardsScreen/>
      }
    </tabs.Panel>
  </main>
}

view TopBar() {
  <header class="top-bar">
    <span class="title">
      <img src="/icon.svg" alt=""/> <span>"Neighborhoods and Their Amenities"</span>
    </span>
    <tabs.Tabs
      id="screens"
      class="screen-tabs"
      aria-label="Screens"
      items={Screen.all}
      selected={navigation.screen}
      on.select={navigation.show(value)}
    >
      view label(screen) { {screen.label} }
    </tabs.Tabs>
    <Toolbar/>
  </header>
}
