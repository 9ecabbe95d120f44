// The calls that have been made about a delivery, newest first.
import locale
import ../../src/store_calls { ShownCall }
import ./long_list { Items }
import ./ranges { Stamps }
import ./striking { StrikeDialog, StruckOut }

pub view CallList(id: Str, made: [ShownCall], may_record: Bool) {
  var to_strike: ShownCall? = none

  <section class="calls">
    <h2>"Calls"</h2>
    <ol class="timeline">
      <Items items={made.reversed()}>
        view item(call) {
          <CallEntry call={call} may_record={may_record} on.strike={@to_strike = call}/>
        }
      </Items>
    </ol>
  </section>
  if @to_strike is some(call) {
    <StrikeDialog
      what="the call to {call.store}"
      on.accept={await Server.store_calls.strike_out(id, call.place, value)}
      on.close={@to_strike = none}
    />
  }
}

view CallEntry(call: ShownCall, may_record: Bool, on.strike) {
  <li class.void={call.strike is not none} tabindex="-1">
    <div class="row">
      <strong>"{call.author} told {call.store}"</strong>
      if may_record and call.strike is none {
        <button
          class="ghost small"
          aria-label="Strike out call {call.place + 1}, to {call.store}"
          on.click={on.strike()}
        >
          "Strike out"
        </button>
      }
    </div>
    <small>{locale.date_time(call.at)}</small>
    <p><Stamps ranges={call.ranges}/></p>
    if not call.note.is_blank() { <q>{call.note}</q> }
    if call.strike is some(strike) {
      <StruckOut strike={strike}/>
    } else if call.is_before_withdrawal {
      <p class="mark">"This no longer counts, since the notice was withdrawn after it."</p>
    }
  </li>
}
