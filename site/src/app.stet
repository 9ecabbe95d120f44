// The page. Each screen is a view with an address. To add one, write it in a file of its own and
// import that file here.
import calls { CallError }
import site
import ./layout { PublicFrame, Storefront }
import ./account_screen
import ./batch_form
import ./batch_screen
import ./batches_screen
import ./check_screen
import ./deliveries_screen
import ./delivery_screen
import ./desk_screen
import ./handout_screen
import ./notice_screen
import ./people_screen
import ./reset_screens
import ./returns_screen
import ./shipment_screen
import ./shipments_screen
import ./sign_in { SignInForm }
import ./store_screen
import ./stores_screen
import ./tanks_screen

// Staff may share a computer, and a draft can name a supplier or a finding.
const config = site.Config { erase_unsent_at_sign_out: true }

// This takes a screen's place if there's no such address, or if a query that the screen awaits is
// refused.
view ErrorPage(error: CallError) at else in Storefront {
  // If a session has just ended, the layout is already offering a sign-in.
  if error.kind is :signed_out and not Server.session_ended {
    <PublicFrame><SignInForm/></PublicFrame>
  } else {
    <div class="refusal">
      <h1>{error.message}</h1>
      <nav class="row">
        <a class="button primary" href="/">"Check a can"</a>
        <a class="button" href="/desk">"Go to the recall desk"</a>
      </nav>
    </div>
  }
}
