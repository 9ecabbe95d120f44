// Where staff record that they've told a store.
import calls { Seen }
import drafts
import editing { Draft }
import widgets/dialog { Dialog }
import ../../share/cans { CanRange }
import ../../src/destinations { StoreRow }
import ../../src/store_calls { Note }
import ./form_parts { DialogTitle, FormButtons }
import ./ranges { count_cans, OffNotice, Ranges, Stamps }

// Remembers the cans that a caller was shown in a store's row, and gives them to `dialog`. A caller
// may read them out and only then open the dialog, so a change from before that has to stop their
// press too. This forgets when it goes, so draw it while the dialog is shut, and while there's no
// row.
pub view RememberShownCans(row: StoreRow?, dialog: view(Seen<List<CanRange>>)) {
  live decision = calls.deciding_on(row?.ranges else List<CanRange>())

  dialog(@decision.seen)
}

// This stays open, with its note, but isn't drawn while `current_row` is none.
pub view CallDialog(
  id: Str,
  current_row: StoreRow?,
  shown_cans: Seen<List<CanRange>>,
  last_withdrawal: Int,
  on.close,
) {
  live withdrawal = calls.deciding_on(last_withdrawal)
  var draft = Draft<Note>.blank()

  row = current_row else return

  <Dialog aria-label="Call to {row.name}" on.close={on.close()}>
    <form
      edits={edit @draft}
      key={row.id}
      on.submit={
        await Server.store_calls.record(id, row.id, shown_cans, @withdrawal.seen, form)
        on.close()
      }
    >
      <DialogTitle title="Call to {row.name}" is_vouching>
        <p class="contact">{row.contact}</p>
      </DialogTitle>
      <div class="told-of">
        <p>"Save this once you've told them of all {count_cans(shown_cans.value)}."</p>
        <Ranges ranges={shown_cans.value} label="Cans to tell them of"/>
        if not row.unheard.is_empty() and row.unheard != row.ranges {
          <p class="mark">"New to them: " <Stamps ranges={row.unheard}/></p>
        }
        <OffNotice ranges={row.off_notice}/>
      </div>
      <div>
        <label>"Note (optional)" <textarea value={edit @draft}></textarea></label>
      </div>
      <drafts.Autosave name="call to {row.name}"/>
      <FormButtons save="Save call" on.cancel={on.close()}/>
    </form>
  </Dialog>
}
