// Draws whichever dialog is open.
import ../prompts
import ./area_forms { AddGroupForm, BlockForm, RenameForm }
import ./facility_form { FacilityForm }
import ./help { HelpDialog }
import ./paste_form { PasteForm }
import ./proposal { ProposalDialog }
import ./share_form { ShareForm }
import ./standard_form { StandardForm }

pub view Dialogs() {
  prompt = prompts.current else return

  match prompt {
    :find_land(area) => <ProposalDialog area={area}/>
    :add_group(parent) => <AddGroupForm parent={parent}/>
    :rename(area) => <RenameForm area={area}/>
    :block(area) => <BlockForm area={area}/>
    :facility(area, replaced) => <FacilityForm area={area} replaced={replaced}/>
    :shares(placed, suggested) => <ShareForm placed={placed} suggested={suggested}/>
    :standard(edited) => <StandardForm key={edited?.id else -1} edited={edited}/>
    :paste_blocks => <PasteForm/>
    :help => <HelpDialog/>
  }
}
