// Flagging a delivery as suspect, and dismissing that.
import calls
import ../../src/account { Me }
import ../../src/recalls { Recall }
import ./reason_dialog { ReasonDialog }

pub view FlagButtons(id: Str, me: Me, recall: Recall) {
  live decision = calls.deciding_on(Int(recall.events.size))
  live is_flagged = recall.stage is :flagged
  var is_flagging = false
  var is_dismissing = false

  if me.may_record {
    <button class.primary={not @is_flagged} on.click={@is_flagging = true}>
      if @is_flagged { "Add a finding" } else { "Flag as suspect" }
    </button>
  }
  if me.may_decide and @is_flagged {
    <button class="ghost" on.click={@is_dismissing = true}>"It's a false alarm"</button>
  }
  if @is_flagging {
    <ReasonDialog
      title="Flag this delivery as suspect"
      question="What was found?"
      accept="Flag delivery"
      on.accept={await Server.recalls.raise_flag(id, value)}
      on.close={@is_flagging = false}
    >
      "This puts it on the desk for a manager to decide. Shoppers never see what you write here."
    </ReasonDialog>
  }
  if @is_dismissing {
    <ReasonDialog
      title="Dismiss this flag?"
      question="Why is no recall needed?"
      accept="Dismiss flag"
      findings={recall.findings}
      on.accept={await Server.recalls.dismiss_flag(id, @decision.seen, value)}
      on.close={@is_dismissing = false}
    >
      "The flag and your reason both stay in the delivery's history."
    </ReasonDialog>
  }
}
