// Where staff record that they've told a store.
import calls { Seen }
import drafts
import editing { Draft }
import widgets/dialog { Dialog }
import ../../share/cans { CanRange }
import ../../src/destinations { StoreRow }
import ../../src/store_calls { Note }
import ./form_parts { DialogTitle, FormButtons }
import ./ranges { count_cans, OffNotice, Ranges, Stamps }

// A caller may read the ranges out from the row and only then open the dialog, so a change from
// before that has to stop their press too. `row` is none while the store has none of the cans, and
// this has to stay through that, or it would forget what the caller was shown.
pub view Calling(id: Str, row: StoreRow?, last_withdrawal: Int, is_open: Bool, on.close) {
  live decision = calls.deciding_on(row?.ranges else List<CanRange>())

  if is_open {
    <CallDialog
      id={id}
      store={row}
      seen={@decision.seen}
      last_withdrawal={last_withdrawal}
      on.close={on.close()}
    />
  }
}

view CallDialog(
  id: Str,
  store: StoreRow?,
  seen: Seen<List<CanRange>>,
  last_withdrawal: Int,
  on.close,
) {
  live withdrawal = calls.deciding_on(last_withdrawal)
  var draft = Draft<Note>.blank()

  row = store else return

  <Dialog aria-label="Call to {row.name}" on.close={on.close()}>
    <form
      edits={edit @draft}
      key={row.id}
      on.submit={
        await Server.store_calls.record(id, row.id, seen, @withdrawal.seen, form)
        on.close()
      }
    >
      <DialogTitle title="Call to {row.name}" is_vouching>
        <p class="contact">{row.contact}</p>
      </DialogTitle>
      <div class="told-of">
        <p>"Save this once you've told them of all {count_cans(seen.value)}."</p>
        <Ranges ranges={seen.value} label="Cans to tell them of"/>
        if not row.unheard.is_empty() and row.unheard != row.ranges {
          <p class="mark">"New to them: " <Stamps ranges={row.unheard}/></p>
        }
        <OffNotice ranges={row.off_notice}/>
      </div>
      <div>
        <label>"Note (optional)" <textarea value={edit @draft}></textarea></label>
      </div>
      <drafts.Autosave name="call to {row.name}"/>
      <FormButtons save="Save call" on.cancel={on.close()}/>
    </form>
  </Dialog>
}
