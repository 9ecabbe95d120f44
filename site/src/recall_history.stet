// All that has been decided about a delivery, newest first.
import locale
import ../../src/recalls { Event }
import ./ranges { count_cans, list_cans }

pub view RecallHistory(events: [Event]) {
  <section>
    <h2>"History"</h2>
    <ol class="timeline">
      for i, entry in reverse events key i {
        <li>
          <strong>"{entry.author} {what_was_done(entry)}"</strong>
          <small>{locale.date_time(entry.at)}</small>
          <q>{entry.text}</q>
          if not entry.ranges.is_empty() {
            <p>{list_cans(entry.ranges)}</p>
          }
        </li>
      }
    </ol>
  </section>
}

fn what_was_done(entry: Event) -> Text {
  match entry.kind {
    :flagged => "flagged it as suspect"
    :dismissed => "dismissed the flag"
    :published(version) => "published version {version}, covering {count_cans(entry.ranges)}"
    :withdrawn => "withdrew the notice"
  }
}
