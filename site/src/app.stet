// A town plan outline, which works out the schools, parks and clinics that still need land.
import browser
import icons { Icon }
import unicode
import extra/panes { Pane, Panes }
import widgets/dialog
import widgets/shortcuts
import widgets/tabs
import widgets/toasts
import widgets/tooltips
import ./navigation { Screen }
import ./rules/names
import ./views/dialogs { Dialogs }
import ./views/help
import ./views/outline { Outline }
import ./views/plan_screen { PlanScreen }
import ./views/schedule_screen { ScheduleScreen }
import ./views/standards_screen { StandardsScreen }
import ./views/toolbar { Toolbar }
import ./workspace

// Every yes-or-no question is withdrawn if the plan changes under it.
claim never uses dialog.confirm except [workspace.confirm]

// Unicode's key tells names apart by the spaces inside them, which a planner can't see.
claim never uses unicode.name_key except [names.name_key]

const columns = [
  Pane { label: "Outline", size: 290, least: 220, most: 560 },
  Pane { label: "Plan", least: 400 },
]

// app.css has the same width.
const narrow = "(max-width: 859px)"

var is_narrow = Window.matches_media(narrow)

task follow_width {
  loop {
    await Window.wait_for(["resize"])
    @is_narrow = Window.matches_media(narrow)
  }
}

view Page() {
  var listener = shortcuts.Listener()

  <div
    class="app"
    on.keydown={if @listener.press(event, help.commands) is some(shortcut) { help.run(shortcut) }}
  >
    <TopBar/>
    if workspace.is_unreadable { <UnreadableNotice/> }
    <div class="body">
      if @is_narrow { <Screens/> } else { <OutlineAndScreens/> }
    </div>
    <Dialogs/>
    <dialog.ConfirmDialog/>
    <toasts.ToastList/>
    <tooltips.Tooltips/>
  </div>
}

view UnreadableNotice() {
  fn download() {
    match workspace.stored_text() {
      some(text) => Files.download(File([text], "Unreadable plan.txt"))
      none => toasts.show("It's no longer in this browser.", kind: :error)
    }
  }

  <div class="alert warning" role="alert">
    <div class="row">
      <span>
        "The plan in this browser couldn't be read, so this is the example. The stored plan will be lost at your next change, so download it first. Then open a saved copy if you have one."
      </span>
      <button class="small" on.click={download()}>
        <Icon name={icons.download}/> "Download it"
      </button>
    </div>
  </div>
}

view OutlineAndScreens() {
  <Panes panes={columns}>
    view pane(index) {
      if index == 0 { <Outline on.select={navigation.show_area()}/> } else { <Screens/> }
    }
  </Panes>
}

// A narrow window has no room for the outline, which slides in from the side instead.
view OutlineDrawer() {
  var is_open = false

  fn show_selected() {
    navigation.show_area()
    @is_open = false
  }

  <button class="ghost drawer-button" on.click={@is_open = true}>
    <Icon name={icons.list_tree}/> "Outline"
  </button>
  if @is_open {
    <dialog.Sheet side={:left} aria-label="Outline" class="drawer" on.close={@is_open = false}>
      <Outline on.select={show_selected()}/>
    </dialog.Sheet>
  }
}

view Screens() {
  // The key starts each screen at its top.
  <main key={navigation.screen}>
    <tabs.Panel id="screens" class="screen">
      match navigation.screen {
        :plan => <PlanScreen/>
        :schedule => <ScheduleScreen/>
        :standards => <StandardsScreen/>
      }
    </tabs.Panel>
  </main>
}

view TopBar() {
  <header class="top-bar">
    <span class="title">
      <img src="/icon.svg" alt=""/> <span>"Neighborhoods and Their Amenities"</span>
    </span>
    <tabs.Tabs
      id="screens"
      class="screen-tabs"
      aria-label="Screens"
      items={Screen.all}
      selected={navigation.screen}
      on.select={navigation.show(value)}
    >
      view label(screen) { {screen.label} }
    </tabs.Tabs>
    <Toolbar/>
    if @is_narrow { <OutlineDrawer/> }
  </header>
}
