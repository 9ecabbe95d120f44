// Keeps a shopper's open page up to date, since an old all-clear may be a false one.
import calls { CallError }
import notices { Notices }
import tab
import ./layout { Storefront }

const refresh_every = 30s
const all_clear_lasts = 40s
const retry_after = 5s

// After a slower reply, the next round's might not come in time, so the page asks sooner.
const slow_reply = 8s

// All of a screen's questions are asked again together, so that their answers agree.
var round = 0

pub fn ask_again() { @round += 1 }
fn round_after(last: Int) { await until @round != last }

// Goes around the screens that tell shoppers about recalls. They don't use `follow_changes`, since
// a crowd would then take up the connections that the desk needs for that.
pub view KeptFresh(children: view()) in Storefront {
  task refresh {
    run while tab.visible

    loop {
      await outlast(Instant.now(), refresh_every)
      ask_again()
      Server.refresh()  // This is what puts up the page's own warning of an outage.
    }
  }

  <Notices status show={StatusNotice}/>
  children()
}

// The warning of an outage stays for as long as that does.
view StatusNotice(notice: notices.Notice) {
  <p class="row muted">
    {notice.text}
    if notice.kind is not :out_of_date { <notices.Buttons notice={notice}/> }
  </p>
}

// Asks the server a question in each round. An all-clear may only be shown while `is_confirmed`. A
// live query won't do for that, since it keeps its result through some refusals and after Back, and
// doesn't say how old that is.
pub helper kept_fresh<T: Owned + Copy + Equal>(ask: later fn() -> T fails CallError) {
  pub var answer: T? = none           // the latest, however old
  pub var failure: CallError? = none  // until the next answer
  var confirmed_at: Instant? = none
  pub live is_confirmed = @confirmed_at is not none

  task keep_asking {
    run while tab.visible

    loop {
      // A reply may have been held up on its way, so its age counts from the question.
      (asked_in, asked_at) = (@round, Instant.now())
      await try_asking(asked_at)
      if @failure?.kind is some(:unreachable | :failed) or asked_at.age() > slow_reply {
        await race(() => await round_after(asked_in), () => await sleep(retry_after))
      } else {
        await round_after(asked_in)
      }
    }
  }

  fn try_asking(asked_at: Instant) {
    @answer = await ask() catch failure {
      give_up(failure)
      return
    }

    @confirmed_at = asked_at
    @failure = none
  }

  task expire {
    run while @confirmed_at is some(confirmed_at)
    restart on tab.visible

    // A hidden tab hasn't been asking, so nothing has failed if its answer runs out.
    was_asking = tab.visible and confirmed_at.age() < all_clear_lasts
    await outlast(confirmed_at, all_clear_lasts)
    give_up(if was_asking { calls.refusal(:unreachable) } else { none })
  }

  fn give_up(failure: CallError?) {
    @confirmed_at = none
    @failure = failure
  }
}

// Takes the place of an all-clear that isn't confirmed. `that` is what can't be told.
pub view Unconfirmed(failure: CallError?, that: Str) {
  if failure is none {
    <p class="muted">"Checking…"</p>
  } else if failure?.fault is some(:page_out_of_date) {
    <p class="alert warning">
      "This page is out of date, so we can't tell you {that}. Please reload it."
    </p>
  } else {
    <p class="alert warning">"The server can't be reached, so we can't tell you {that}."</p>
  }
}

// The wall clock can be set back, and the other may stop while the device sleeps, so this goes by
// whichever has moved further.
data Instant { wall: Moment, monotonic: MonotonicTime }

fn Instant.now() -> Instant { Instant { wall: Clock.now(), monotonic: Clock.monotonic() } }
fn Instant.age(self) -> Duration { max(Clock.now() - @wall, Clock.monotonic() - @monotonic) }

// One long sleep would leave out the time that the device was asleep.
fn outlast(start: Instant, time: Duration) {
  while start.age() < time { await sleep(min(1s, time - start.age())) }
}
