// A network is shared as an address that holds all of it, so no server is needed. Its working is
// shared as plain text.
import browser
import router
import widgets/toasts
import ../rules/notation
import ../rules/problem { Problem }
import ../words/working { working_for }
import ./new_maps
import ./own_map
import ./player

pub action copy_address() {
  skip if running

  address =
    "{window.location.origin}{window.location.pathname}?map={notation.write(own_map.network)}"
  if await Clipboard.write(address) {
    toasts.show("Copied an address that opens this map.", kind: :success)
  } else {
    toasts.show("This browser wouldn't copy the address.", kind: :error)
  }
}

pub action copy_working() {
  skip if running

  text = working_for(Problem.on(own_map.network), player.method, player.chosen_start)
  if await Clipboard.write(text) {
    toasts.show("Copied the working.", kind: :success)
  } else {
    toasts.show("This browser wouldn't copy the working.", kind: :error)
  }
}

task open_shared_map {
  text = router.query("map") else return
  if notation.parse(text) is some(shared) {
    await new_maps.open_shared(shared)
  } else {
    toasts.show("The map in that address couldn't be read.", kind: :error)
  }

  // Otherwise a reload would bring the shared map back over any changes.
  router.replace("/")
}
