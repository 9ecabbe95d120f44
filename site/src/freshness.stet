// Keeps a shopper's open page up to date, since an old all-clear may be a false one.
import notices { Notices }
import tab
import ./layout { Storefront }

const refresh_every = 30s

// Whether the last try to bring the screen up to date failed.
pub live is_behind = notices.all.any(notice => notice.kind is :out_of_date)

// Goes around the screens that tell shoppers about recalls. They don't use `follow_changes`, since
// a crowd would then take up the connections that the desk needs for that.
pub view KeptFresh(children: view()) in Storefront {
  task refresh {
    run while tab.visible

    loop {
      await sleep(refresh_every)
      Server.refresh()
    }
  }

  <Notices status show={StatusNotice}/>
  children()
}

// Dismissing the warning of an outage would end `is_behind`, and bring back an old all-clear.
view StatusNotice(notice: notices.Notice) {
  <p class="row muted">
    {notice.text}
    if notice.kind is not :out_of_date { <notices.Buttons notice={notice}/> }
  </p>
}
