// A slow, plain model of the desk, written from NOTES.md. It calls none of the server's functions,
// so that it can't share their mistakes.
import ../share/cans { CanRange }
import ./recalls { Stage }
import ./records { Sheet }
import ./verdicts { Verdict }

// The model's cans come in whole hundreds. Hundred 25 is cans 2500 to 2599.
pub data Coverage { hundreds: List<Int> = [], products: List<Text> = [] }

// One delivery's recall. `versions` has what each version of its notice covered, oldest first, and
// `findings` has those that wait for a manager.
pub data Folder { findings: List<Text> = [], versions: List<Coverage> = [] }

// By the batch's id, and by the delivery's.
pub data Ledger { sheets: Map<Text, Sheet> = Map(), folders: Map<Text, Folder> = Map() }

fn hundreds_of(sheet: Sheet) -> List<Int> {
  range = sheet.cans else return []
  List.filled_by((range.last + 1 - range.first) / 100, i => range.first / 100 + i)
}

pub fn Coverage.ranges(self) -> List<CanRange> {
  firsts = @hundreds.filter(hundred => not @hundreds.has(hundred - 1))
  lasts = @hundreds.filter(hundred => not @hundreds.has(hundred + 1))
  List.filled_by(firsts.size, i => CanRange { first: firsts[i] * 100, last: lasts[i] * 100 + 99 })
}

pub fn Folder.covered(self) -> Coverage { @versions.last() else Coverage {} }
pub fn Folder.is_in_force(self) -> Bool { not @covered().hundreds.is_empty() }

// Whether the records keep all of their rules.
pub fn Ledger.is_sound(self) -> Bool {
  @sheets.all((id, sheet) => {
    sheet.delivery_ids.size + sheet.leftover_ids.size > 0
      and sheet.leftover_ids.all(
        it => @sheets.get(it) is some(source) and source.started_at < sheet.started_at
      )
      and @sheets.all((other_id, other) => other_id == id or not clash(sheet, other))
  })
}

fn clash(a: Sheet, b: Sheet) -> Bool {
  (a.tank_id == b.tank_id and a.started_at == b.started_at)
    or hundreds_of(a).any(hundred => hundreds_of(b).has(hundred))
}

// This works backward from a batch, by the times on the sheets.
pub fn Ledger.is_caught(self, sheet: Sheet, delivery_id: Text) -> Bool {
  sheet.delivery_ids.has(delivery_id)
    or sheet.leftover_ids.any(id => @is_caught(@sheets[id], delivery_id))
    or (not sheet.was_cleaned and @is_suspect(sheet.tank_id, sheet.started_at, delivery_id))
}

pub fn Ledger.is_suspect(self, tank_id: Text, at: Moment, delivery_id: Text) -> Bool {
  earlier = @sheets.values().filter(it => it.tank_id == tank_id and it.started_at < at)
  earlier.max_by(it => it.started_at) is some(latest) and @is_caught(latest, delivery_id)
}

pub fn Ledger.traced(self, delivery_id: Text) -> Coverage {
  caught = @sheets.values().filter(sheet => @is_caught(sheet, delivery_id))
  var products = List<Text>()
  for sheet in caught {
    if sheet.cans is not none and not products.has(sheet.product) { products.push(sheet.product) }
  }

  Coverage { hundreds: caught.flat_map(hundreds_of).sorted(), products: products.sorted() }
}

pub fn Ledger.stage(self, delivery_id: Text) -> Stage {
  folder = @folders[delivery_id]
  if folder.is_in_force() {
    return if folder.covered() == @traced(delivery_id) { :published } else { :out_of_date }
  }

  if not folder.findings.is_empty() { return :flagged }
  if folder.versions.is_empty() { :not_suspected } else { :withdrawn }
}

pub fn Ledger.product_in(self, can: Int) -> Text? {
  @sheets.values().first_where(sheet => hundreds_of(sheet).has(can / 100))?.product
}

// The ids of the deliveries whose notices cover this can.
pub fn Ledger.notices_for(self, can: Int) -> List<Text> {
  @folders.keys().filter(id => @folders[id].covered().hundreds.has(can / 100)).sorted()
}

pub fn Ledger.verdict(self, can: Int) -> Verdict {
  if not @notices_for(can).is_empty() { return :recalled }
  sheet = @sheets.values().first_where(it => hundreds_of(it).has(can / 100)) else return :unknown
  is_held = @folders.any((id, folder) => folder.is_in_force() and @is_caught(sheet, id))
  if is_held { :being_checked } else { :clear }
}
