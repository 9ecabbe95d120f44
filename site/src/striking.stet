// Striking out a call or a return, and saying who did.
import locale
import ../../src/batches { Reason }
import ../../src/strikes { ShownStrike }
import ./reason_dialog { ReasonDialog }

// `what` is as in "the call to Alder Market".
pub view StrikeDialog(what: Str, on.accept: Reason, on.close) {
  <ReasonDialog
    title="Strike out {what}?"
    question="Why is it being struck out?"
    accept="Strike it out"
    draft_name="strike out {what}"
    on.accept={await on.accept(value)}
    on.close={on.close()}
  >
    "It stays listed, with your name and your reason, and counts for nothing. This can't be undone."
  </ReasonDialog>
}

pub view StruckOut(strike: ShownStrike) {
  <p class="mark struck">
    "Struck out by {strike.author}, {locale.date_time(strike.at)}: " <q>{strike.reason}</q>
  </p>
}
