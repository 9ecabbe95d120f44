// Where a manager words a notice, and sees which cans it will cover.
import calls { Seen }
import drafts
import editing { Draft }
import widgets/dialog { Dialog }
import widgets/toasts
import ../../share/cans
import ../../src/notices { Proposal, Wording }
import ../../src/recalls { Recall }
import ./findings { Findings }
import ./form_parts { DialogTitle, Field, FormButtons }
import ./ranges { count_cans, Ranges }

pub view PublishDialog(id: Str, seen: Seen<Proposal>, wording: Wording, recall: Recall, on.close) {
  live proposal = seen.value
  var draft = Draft.of(wording)

  <Dialog aria-label="Recall notice" class="publishing" on.close={on.close()}>
    <form
      edits={edit @draft}
      key={id}
      on.submit={
        await Server.notices.publish(id, seen, form)
        toasts.show("The notice is published. Shoppers can see it now.", kind: :success)
        on.close()
      }
    >
      <DialogTitle title="Recall {count_cans(@proposal.ranges)}" is_vouching>
        <p>{@proposal.products.join(", ")}</p>
      </DialogTitle>
      <Ranges ranges={@proposal.ranges} label="Cans that the notice will cover"/>
      if not recall.covered.is_empty() {
        <Differences recall={recall} proposal={@proposal}/>
      }
      <Findings findings={recall.findings}/>

      // A stray Enter mustn't publish a recall.
      <Field label="Headline" value={edit @draft.headline} required on.keydown.enter.prevent={}/>
      <div>
        <label>"What's wrong" <textarea value={edit @draft.hazard} required></textarea></label>
      </div>
      <div>
        <label>
          "What shoppers should do" <textarea value={edit @draft.advice} required></textarea>
        </label>
      </div>
      <drafts.Autosave name="notice"/>
      <FormButtons save="Publish to shoppers" is_dangerous on.cancel={on.close()}/>
    </form>
  </Dialog>
}

// How the trace differs from what the notice covers and names.
pub view Differences(recall: Recall, proposal: Proposal) {
  live missing = cans.without(proposal.ranges, recall.covered)
  live released = cans.without(recall.covered, proposal.ranges)
  live unnamed = proposal.products.filter(product => not recall.products.has(product))
  live misnamed = recall.products.filter(product => not proposal.products.has(product))

  if not @missing.is_empty() {
    <div class="row difference adds">
      <strong>"To add: {count_cans(@missing)}"</strong>
      <Ranges ranges={@missing} label="Cans to add"/>
    </div>
  }
  if not @released.is_empty() {
    <div class="row difference releases">
      <strong>"To take off: {count_cans(@released)}"</strong>
      <Ranges ranges={@released} label="Cans to take off"/>
    </div>
  }
  if not @unnamed.is_empty() {
    <p class="difference"><strong>"Products to name: {@unnamed.join(", ")}"</strong></p>
  }
  if not @misnamed.is_empty() {
    <p class="difference"><strong>"Products to take off: {@misnamed.join(", ")}"</strong></p>
  }
}
