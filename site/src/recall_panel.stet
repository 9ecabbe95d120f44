// Where a delivery's recall stands, with the buttons for what can be done next.
import calls
import ../../src/account { Me }
import ../../src/notices { Proposal, Wording }
import ../../src/recalls { Recall, Stage }
import ./findings { Findings }
import ./flag_buttons { FlagButtons }
import ./publish_dialog { Differences, PublishDialog }
import ./ranges { count_cans }
import ./reason_dialog { ReasonDialog }
import ./stages { stage_title, WaitingBadge }

type Task = publishing | withdrawing

pub view RecallPanel(id: Str, me: Me, recall: Recall, proposal: Proposal, wording: Wording) {
  // Two queries may not arrive together, so the count of flags is the one that came with the
  // findings.
  live decision = calls.deciding_on(Proposal { ..proposal, flags: recall.flags })
  live is_in_force = recall.stage is :published | :out_of_date
  var open_task: Task? = none

  <div class="card stack recall {recall.stage.name}" tabindex="-1">
    <hgroup><h2>{stage_title(recall.stage)}</h2><p>{summary(recall)}</p></hgroup>
    if @is_in_force {
      <Differences recall={recall} proposal={proposal}/>
      <div class="row"><WaitingBadge findings={recall.findings.size}/></div>
    }
    <Findings findings={recall.findings}/>
    <div class="row">
      if me.may_decide and not proposal.ranges.is_empty() {
        <button
          class.primary={recall.stage is :flagged | :out_of_date}
          on.click={@open_task = :publishing}
        >
          if @is_in_force { "Update the notice" } else { "Publish a notice" }
        </button>
      }
      if @is_in_force {
        <a class="button" href="/notices/{id}">"See the public notice"</a>
        if me.may_decide {
          <button class="ghost" on.click={@open_task = :withdrawing}>"Withdraw"</button>
        }
      }
      <FlagButtons id={id} me={me} recall={recall} is_in_force={@is_in_force}/>
    </div>
  </div>
  if @open_task is some(:publishing) {
    <PublishDialog
      id={id}
      seen={@decision.seen}
      wording={wording}
      recall={recall}
      on.close={@open_task = none}
    />
  } else if @open_task is some(:withdrawing) {
    <ReasonDialog
      title="Withdraw this notice?"
      question="What should shoppers be told?"
      accept="Withdraw notice"
      findings={recall.findings}
      on.accept={await Server.notices.withdraw(id, @decision.seen, value)}
      on.close={@open_task = none}
    >
      "Its {count_cans(recall.covered)} will no longer be reported as recalled, apart from any that another notice covers."
    </ReasonDialog>
  }
}

fn summary(recall: Recall) -> Text {
  match recall.stage {
    :not_suspected => "The trace below shows what a recall of this delivery would catch."
    :flagged => "Shoppers haven't been told."
    :published => "It covers {count_cans(recall.covered)}, which is exactly what the trace catches."
    :out_of_date => "The records have changed. Until a manager updates it, the notice still covers the same {count_cans(recall.covered)}, and shoppers are told to put aside any newly caught can."
    :withdrawn => "It covers no cans. The trace below shows what a new notice would."
  }
}
