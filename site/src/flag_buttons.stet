// Flagging a delivery as suspect or adding a finding, and dismissing those.
import calls
import ../../src/account { Me }
import ../../src/recalls { Recall }
import ./reason_dialog { ReasonDialog }

pub view FlagButtons(id: Str, me: Me, recall: Recall, is_in_force: Bool) {
  live is_suspect = is_in_force or recall.stage is :flagged
  var is_flagging = false
  var is_dismissing = false

  if me.may_record {
    <button class.primary={not @is_suspect} on.click={@is_flagging = true}>
      if @is_suspect { "Add a finding" } else { "Flag as suspect" }
    </button>
  }
  if me.may_decide and not recall.findings.is_empty() {
    <button class="ghost" on.click={@is_dismissing = true}>
      if is_in_force { "Dismiss the findings" } else { "It's a false alarm" }
    </button>
  }
  if @is_flagging {
    <ReasonDialog
      title={if is_in_force { "Add a finding" } else { "Flag this delivery as suspect" }}
      question="What was found?"
      accept="Flag delivery"
      on.accept={await Server.recalls.raise_flag(id, value)}
      on.close={@is_flagging = false}
    >
      "This puts it on the desk for a manager to decide. Shoppers never see what you write here."
    </ReasonDialog>
  }
  if @is_dismissing {
    <DismissDialog
      id={id}
      recall={recall}
      is_in_force={is_in_force}
      on.close={@is_dismissing = false}
    />
  }
}

view DismissDialog(id: Str, recall: Recall, is_in_force: Bool, on.close) {
  // This lists the findings, so only one that comes once it's open has to stop the press.
  live decision = calls.deciding_on(Int(recall.events.size))

  <ReasonDialog
    title={if is_in_force { "Dismiss these findings?" } else { "Dismiss this flag?" }}
    question={
      if is_in_force { "Why are they being dismissed?" } else { "Why is no recall needed?" }
    }
    accept={if is_in_force { "Dismiss findings" } else { "Dismiss flag" }}
    findings={recall.findings}
    on.accept={await Server.recalls.dismiss_flag(id, @decision.seen, value)}
    on.close={on.close()}
  >
    if is_in_force {
      "The notice stays as it is. The findings and your reason stay in the delivery's history."
    } else {
      "The flag and your reason both stay in the delivery's history."
    }
  </ReasonDialog>
}
