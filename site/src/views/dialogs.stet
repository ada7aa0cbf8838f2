// Draws whichever dialog is open.
import ../prompts
import ./proposal { ProposalDialog }

pub view Dialogs() {
  prompt = prompts.current else return

  match prompt {
    :find_land(area) => <ProposalDialog area={area}/>
  }
}
