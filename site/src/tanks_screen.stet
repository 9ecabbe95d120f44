// The cannery's tanks.
import editing { Draft }
import ../../src/account
import ../../src/desk { OpenRecall }
import ../../src/tanks { ListedTank }
import ./layout { Desk }

view TanksScreen() at "/desk/tanks" in Desk {
  live me = await Server.account.me()
  live all_tanks = await Server.tanks.list()
  live recalls = await Server.desk.open_recalls()

  <title>"Tanks"</title>
  <header>
    <hgroup>
      <h1>"Tanks"</h1>
      <p>"Suspicion stays in a tank until a batch records that it was cleaned first."</p>
    </hgroup>
    if @me.may_record { <NewTankForm/> }
  </header>
  if @all_tanks.is_empty() { <p class="empty">"No tanks have been added yet."</p> }
  <ul class="tanks">
    for tank in @all_tanks {
      <TankCard tank={tank} recalls={@recalls} may_record={@me.may_record}/>
    }
  </ul>
}

view NewTankForm() {
  <form
    class="row"
    on.submit={
      _ = await Server.tanks.add(form)
      form.reset()
    }
  >
    <div>
      <input name="name" aria-label="New tank's name" placeholder="New tank's name" required/>
    </div>
    <button class="primary">"Add tank"</button>
  </form>
}

view TankCard(tank: ListedTank, recalls: [OpenRecall], may_record: Bool) {
  live suspicions = recalls.filter(recall => recall.tank_ids.has(tank.id))
  var is_renaming = false

  <li class="card stack" tabindex="-1">
    if @is_renaming {
      <RenameForm tank={tank} on.close={@is_renaming = false}/>
    } else {
      <div class="row">
        <h2>{tank.name}</h2>
        if may_record {
          <button
            class="ghost small end"
            aria-label="Rename {tank.name}"
            on.click={@is_renaming = true}
          >
            "Rename"
          </button>
        }
      </div>
    }
    if @suspicions.is_empty() { <p class="status success">"Not under suspicion"</p> }
    for recall in @suspicions {
      <p class="alert danger">
        <span>
          "Suspect because of "
          <a href="/desk/deliveries/{recall.id}">{recall.delivery.code}</a>
          ". Clean it before its next batch."
        </span>
      </p>
    }
    <a href="/desk/batches?filter=tank:{tank.id}" aria-label="Batches in {tank.name}">
      "See its batches"
    </a>
  </li>
}

view RenameForm(tank: ListedTank, on.close) {
  var draft = Draft.of(tank.name)

  <form
    class="row"
    edits={edit @draft}
    key={tank.id}
    on.submit={
      await Server.tanks.rename(tank.id, form)
      on.close()
    }
  >
    <div><input aria-label="Name" value={edit @draft} required autofocus/></div>
    <button>"Save"</button>
    <button type="button" class="ghost" on.click={on.close()}>"Cancel"</button>
  </form>
}
