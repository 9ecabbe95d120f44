// The history of a batch, a store or a shipment, newest first.
import locale
import ../../src/histories { ShownVersion }

// `parts_of` gives a label and a text for each of the details, always in the same order.
pub view VersionHistory<T: Owned + Copy + Equal>(
  versions: [ShownVersion<T>],
  parts_of: fn(T) -> List<(Text, Text)>,
) {
  <section>
    <h2>"History"</h2>
    <ol class="timeline">
      for i, version in reverse versions key i {
        <li>
          <strong>"{version.author} {version.kind.name} it"</strong>
          <small>{locale.date_time(version.at)}</small>
          if not version.reason.is_empty() { <q>{version.reason}</q> }
          if versions.get(i - 1) is some(earlier) {
            <Changes before={parts_of(earlier.details)} after={parts_of(version.details)}/>
          }
        </li>
      }
    </ol>
  </section>
}

pub view Changes(before: [(Text, Text)], after: [(Text, Text)]) {
  for i, (label, text) in after key i {
    if text != before[i].1 { <p class="change">"{label}: {before[i].1} → {text}"</p> }
  }
}
