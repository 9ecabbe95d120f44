// The frames that go around the screens.
import avatar { Avatar }
import drafts
import icons { Icon }
import router
import widgets/toasts
import ../../src/account
import ./sign_in { SignInAgain }

// Goes around every screen, including the sign-in form.
pub view Layout(children: view()) {
  <title>"Cannery recall notices"</title>
  if Server.session_ended { <SignInAgain/> }

  // An invisible screen keeps its typing and its scroll position.
  <div class.signed-out={Server.session_ended}>children()</div>
  <toasts.ToastList/>

  // The last title wins, and the screen's may be private.
  if Server.session_ended { <title>"Sign in again"</title> }
}

// Goes around the screens that need no account.
pub view Storefront(children: view()) in Layout { <PublicFrame>children()</PublicFrame> }

// The sign-in form needs this too, since it takes the place of the desk's whole layout.
pub view PublicFrame(children: view()) {
  <div class="storefront">
    <header class="row">
      <a class="wordmark" href="/"><Icon name={icons.bean}/>"Cannery recall notices"</a>
      <nav class="end"><a href="/desk">"Staff"</a></nav>
    </header>
    <main>children()</main>
  </div>
}

// Goes around the screens that need an account.
pub view Desk(children: view()) in Layout {
  live me = await Server.account.me()

  // Shows what colleagues have done meanwhile.
  task live { await Server.follow_changes() }

  <div class="shell side">
    <header>
      <a class="brand" href="/desk"><Icon name={icons.bean}/>"Recall desk"</a>
      <nav>
        <a href="/desk" aria-current={if router.segments() is ["desk"] { "page" }}>
          <Icon name={icons.megaphone}/>"Recalls"
        </a>
        <SectionLink section="deliveries"><Icon name={icons.truck}/>"Deliveries"</SectionLink>
        <SectionLink section="batches"><Icon name={icons.clipboard_list}/>"Batches"</SectionLink>
        <SectionLink section="tanks"><Icon name={icons.cylinder}/>"Tanks"</SectionLink>
        <SectionLink section="stores"><Icon name={icons.store}/>"Stores"</SectionLink>
        <SectionLink section="shipments"><Icon name={icons.package}/>"Shipments"</SectionLink>
        <SectionLink section="returns"><Icon name={icons.undo_2}/>"Returns"</SectionLink>
        if @me.may_decide {
          <SectionLink section="people"><Icon name={icons.users}/>"People"</SectionLink>
        }
      </nav>
      <div class="row me">
        <Avatar name={@me.name}/>
        <a href="/account" aria-label="Your account">{@me.name} <small>{@me.role.name}</small></a>
        <button class="ghost small end" on.click={Server.sign_out("/")}>"Sign out"</button>
      </div>
    </header>
    <main class="flow"><drafts.UnsavedDrafts/> children()</main>
  </div>
}

view SectionLink(section: Str, children: view()) {
  <a href="/desk/{section}" aria-current={if router.segments().get(1) == section { "page" }}>
    children()
  </a>
}
