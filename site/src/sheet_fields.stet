// The fields of a batch's sheet.
import calls
import editing { Draft }
import locale
import widgets/combobox { MultiSelect, Option }
import ../../src/batch_lists { Ingredient }
import ../../src/batches { Ids, Sheet }
import ../../src/desk
import ../../src/tanks { ListedTank }
import ./form_parts { Field }
import ./ranges { RangeFields }

pub view SheetFields(edit sheet: Draft<Sheet>, all_tanks: List<ListedTank>) {
  <fieldset>
    <legend>"The batch"</legend>
    <Field label="Batch code" value={edit @sheet.code} required/>
    <Field
      label="Product"
      value={edit @sheet.product}
      placeholder="As shoppers see it on the label"
      required
    />
    <div>
      <label>
        "Tank"
        <select value={edit @sheet.tank_id} required>
          <option value="">"Choose a tank"</option>
          for tank in all_tanks { <option value={tank.id}>{tank.name}</option> }
        </select>
      </label>
    </div>
    <div>
      <Field
        label="Started"
        type="datetime-local"
        value={edit @sheet.started_at}
        aria-describedby="start-zone"
        required
      />
      <small id="start-zone" class="muted">
        "In this device's time zone, {locale.zone_name() else "whose name isn't known"}."
      </small>
    </div>
    <div class="whole-row">
      <label>
        <input type="checkbox" checked={edit @sheet.was_cleaned}/>"The tank was cleaned first"
      </label>
      <small class="muted">
        "Tick this only if you're sure. A cleaning stops a recall from reaching this batch through its tank."
      </small>
    </div>
  </fieldset>
  <fieldset>
    <legend>"What went in"</legend>
    <IngredientPicker
      label="Deliveries used"
      ingredient={:delivery}
      ids={edit @sheet.delivery_ids}
    />
    <IngredientPicker
      label="Leftovers from"
      ingredient={:leftovers}
      ids={edit @sheet.leftover_ids}
    />
  </fieldset>
  <fieldset>
    <legend>"What came out"</legend>
    <div class="whole-row">
      <label>
        <input
          type="checkbox"
          checked={not @sheet.cans.is_on()}
          on.change={@sheet.cans.switch(not checked)}
        />
        "This batch filled no cans"
      </label>
      <small class="muted">
        "As when it was dumped. It still passes suspicion on, through its tank and its leftovers."
      </small>
    </div>
    if @sheet.cans.is_on() {
      <RangeFields first={edit @sheet.cans.first} last={edit @sheet.cans.last}/>
    }
  </fieldset>
  <Warnings sheet={@sheet}/>
}

// These never stop a save, since the records have to say what really happened.
view Warnings(sheet: Draft<Sheet>) {
  live recalls = Server.desk.open_recalls()

  for recall in (@recalls else []) {
    code = recall.delivery.code
    if sheet.delivery_ids.any(id => id.text() == recall.id) {
      <p class="alert warning">"Delivery {code} is suspect, so this batch will be caught."</p>
    } else if sheet.leftover_ids.any(id => recall.batch_ids.has(id.text())) {
      <p class="alert warning">
        "Those leftovers trace back to {code}, so this batch will be caught."
      </p>
    } else if sheet.was_cleaned.value() != true and recall.tank_ids.has(sheet.tank_id.text()) {
      <p class="alert warning">
        "That tank is suspect because of {code}. Its next batch is caught unless it's cleaned first."
      </p>
    }
  }
}

view IngredientPicker(label: Str, ingredient: Ingredient, edit ids: Draft<Ids>) {
  var search = ""
  live chosen_ids: List<Text> = @ids.filter_map(id => id.value())
  live found = Server.batch_lists.choices(ingredient, @search, @chosen_ids)
  live latest = calls.keep_previous(@found)
  live options =
    @found.map(choices => choices.map(choice => Option { value: choice.id, label: choice.label }))
  live labels = Map.of(@latest.value else [], choice => (copy choice.id, copy choice.label))
  live chosen = @chosen_ids.map(id => Option { value: id, label: @labels.get(id) else "…" })

  // A draft can hold more than its type allows, and the form then refuses it and says why.
  fn pick(picked: [Text]) {
    @ids.retain(id => picked.has(id.text()))
    for id in picked {
      if not @ids.any(held => held.text() == id) { @ids.push(Draft.of(id)) }
    }
  }

  <div class="picker">
    <label for="pick-{ingredient.name}">{label}</label>
    <MultiSelect
      id="pick-{ingredient.name}"
      placeholder="Search by code"
      form-problem={if not @search.is_blank() { "Pick that from the list, or clear it." }}
      form-part={edit @ids}
      chosen={@chosen}
      options={@options}
      on.search={@search = value}
      on.change={pick(value.map(option => copy option.value))}
    />
  </div>
}
