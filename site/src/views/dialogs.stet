// Draws whichever dialog is open.
import ../prompts
import ./area_forms { AddGroupForm, BlockForm, RenameForm }
import ./proposal { ProposalDialog }

pub view Dialogs() {
  prompt = prompts.current else return

  match prompt {
    :find_land(area) => <ProposalDialog area={area}/>
    :add_group(parent) => <AddGroupForm parent={parent}/>
    :rename(area) => <RenameForm area={area}/>
    :block(area) => <BlockForm area={area}/>
  }
}
