// Ranges of can numbers, as staff and shoppers both see them.
import editing { Draft }
import ../../share/cans { CanNumber, CanRange }
import ./form_parts { Field }

pub view Ranges(ranges: [CanRange], label: Str) {
  <ul class="ranges" aria-label={label}>
    for range in ranges key range.first { <li class="stamp">{range.label()}</li> }
  </ul>
}

// Ranges in a run of text. A line only breaks between two of them.
pub view Stamps(ranges: [CanRange]) {
  for i, range in ranges key i {
    <span class="stamp">
      {range.label()} if i + 1 < ranges.size { "," }
    </span>
    " "
  }
}

pub view OffNotice(ranges: [CanRange]) {
  if not ranges.is_empty() {
    <p class="mark warning">"Not on the notice yet: " <Stamps ranges={ranges}/></p>
  }
}

// Gives "1 can" or "1,500 cans".
pub fn count_cans(ranges: [CanRange]) -> Text {
  total = cans.total(ranges)
  if total == 1 { "1 can" } else { "{total.with_commas()} cans" }
}

// Gives "2000–2199, 3700–3799".
pub fn list_cans(ranges: [CanRange]) -> Text { ranges.map(range => range.label()).join(", ") }

// The two ends of a range, in a form. It takes them apart, since a batch's range is optional.
pub view RangeFields(edit first: Draft<CanNumber>, edit last: Draft<CanNumber>) {
  <Field label="First can" inputmode="numeric" value={edit @first} required/>
  <Field label="Last can" inputmode="numeric" value={edit @last} required/>
  <output class="muted whole-row">
    if @first.value() is some(first) and @last.value() is some(last) and first <= last {
      "That's {count_cans([CanRange { first, last }])}."
    } else {
      "The first and the last are both included."
    }
  </output>
}
