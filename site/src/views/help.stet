// How the page works, and its keyboard shortcuts.
import widgets/dialog
import widgets/shortcuts { Command }
import ../prompts
import ../workspace
import ./toolbar { save_copy }

pub type Shortcut = undo | redo | save | help

pub const commands: List<Command<Shortcut>> = [
  Command { id: Shortcut.undo, label: "Undo", keys: "mod+z" },
  Command { id: Shortcut.redo, label: "Redo", keys: "mod+shift+z" },
  Command { id: Shortcut.save, label: "Save a copy", keys: "mod+s" },
  Command { id: Shortcut.help, label: "How it works", keys: "?" },
]

pub fn run(shortcut: Shortcut) {
  match shortcut {
    :undo => workspace.undo()
    :redo => workspace.redo()
    :save => save_copy()
    :help => prompts.open(:help)
  }
}

pub view HelpDialog() {
  <dialog.Dialog aria-label="How it works" class="help" on.close={prompts.close()}>
    <h2 tabindex="-1" autofocus>"How it works"</h2>
    <ol>
      <li>
        <strong>"Enter your standards. "</strong>
        "Each says how many people one site serves, at which level, and how much land it takes."
      </li>
      <li>
        <strong>"Outline the town. "</strong>
        "Blocks hold all the land and homes, and go in neighborhoods, which go in sectors. Add the facilities that are already there."
      </li>
      <li>
        <strong>"Repeat a layout. "</strong>
        "Duplicate, in the menu of a block, neighborhood or sector, makes a new one with the same layout and reserved sites. It leaves out shares, and existing facilities that count toward a standard, so that no place is credited twice."
      </li>
      <li>
        <strong>"Regroup. "</strong>
        "Drag a block on the map or in the outline, or use Move to in its menu. The red numbers are the sites that each area is short of."
      </li>
      <li>
        <strong>"Reserve land. "</strong>
        "A site takes its block's unassigned land first, and then land for homes that aren't built yet. Fewer homes means fewer residents to serve."
      </li>
      <li>
        <strong>"Share places. "</strong>
        "From a site's menu, give some of its places to an area that's near enough. Beside Reserve, Share lists the sites that could help a short area."
      </li>
      <li><strong>"Print the land schedule "</strong> "for any area."</li>
    </ol>
    <p>
      "A site is credited to the area around it at its standard's level, apart from the places that you share. Spare capacity in one area is never set against a shortage in another."
    </p>
    <p>"The plan is kept in this browser, and isn't sent anywhere."</p>
    <shortcuts.Sheet commands={commands}/>
    <footer><button on.click={prompts.close()}>"Close"</button></footer>
  </dialog.Dialog>
}
