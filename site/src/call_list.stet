// The calls that have been made about a delivery, newest first.
import locale
import ../../src/store_calls { ShownCall }
import ./ranges { Stamps }
import ./striking { StrikeDialog, StruckOut }

pub view CallList(id: Str, made: [ShownCall], may_record: Bool) {
  <section class="calls">
    <h2>"Calls"</h2>
    <ol class="timeline">
      for call in reverse made {
        <CallEntry id={id} call={call} may_record={may_record}/>
      }
    </ol>
  </section>
}

view CallEntry(id: Str, call: ShownCall, may_record: Bool) {
  var is_striking = false

  <li class.void={call.strike is not none} tabindex="-1">
    <div class="row">
      <strong>"{call.author} told {call.store}"</strong>
      if may_record and call.strike is none {
        <button
          class="ghost small"
          aria-label="Strike out call {call.place + 1}, to {call.store}"
          on.click={@is_striking = true}
        >
          "Strike out"
        </button>
      }
    </div>
    <small>{locale.date_time(call.at)}</small>
    <p><Stamps ranges={call.ranges}/></p>
    if not call.note.is_blank() { <q>{call.note}</q> }
    if call.strike is some(strike) {
      <StruckOut strike={strike}/>
    } else if call.is_before_withdrawal {
      <p class="mark">"This no longer counts, since the notice was withdrawn after it."</p>
    }
    if @is_striking {
      <StrikeDialog
        what="the call to {call.store}"
        on.accept={await Server.store_calls.strike_out(id, call.place, value)}
        on.close={@is_striking = false}
      />
    }
  </li>
}
