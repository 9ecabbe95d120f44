// The server's routes.
import server/backend
import server/http
import ./account
import ./account_mail
import ./batch_history
import ./batch_lists
import ./batches
import ./deliveries
import ./delivery_history
import ./desk
import ./destinations
import ./notices
import ./people
import ./recalls
import ./reset
import ./returns
import ./shipment_lists
import ./shipments
import ./shoppers
import ./state { database }
import ./store_calls
import ./stores
import ./tanks
import ./traces

// To keep one user from filling the server, add `calls_per_tenant` (`stet doc OVERLOAD`).
pub fn config() -> http.Config {
  http.Config {
    logged_params: ["id"],  // The log shows each mutation's id, so it mustn't be a secret.
  }
}

// A file's add_routes serves its queries and mutations.
pub fn add(edit router: backend.Router) {
  account.add_routes(edit router)
  batch_history.add_routes(edit router)
  batch_lists.add_routes(edit router)
  batches.add_routes(edit router)
  deliveries.add_routes(edit router)
  delivery_history.add_routes(edit router)
  desk.add_routes(edit router)
  destinations.add_routes(edit router)
  notices.add_routes(edit router)
  people.add_routes(edit router)
  recalls.add_routes(edit router)
  reset.add_routes(edit router)
  returns.add_routes(edit router)
  shipment_lists.add_routes(edit router)
  shipments.add_routes(edit router)
  shoppers.add_routes(edit router)
  store_calls.add_routes(edit router)
  stores.add_routes(edit router)
  tanks.add_routes(edit router)
  traces.add_routes(edit router)
  backend.add_sign_out(edit router, database)
  router.background(() => account_mail.send_links(database))
}

// Says who sent each request.
pub fn identify(request: backend.Credentials) -> backend.Identity {
  backend.identify(request, database.members())
}
