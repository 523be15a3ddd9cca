// A link carries a whole bill after its `#`, which a browser doesn't send to any server.
import browser
import codec
import json
import router
import widgets/dialog
import widgets/toasts
import ./bill { Bill, read_bill }
import ./dinner
import ./sample
import ./serving

const prefix = "bill="

// A bill from a link, while the person decides whether to give up their own for it.
var offered: Bill? = none

pub fn link_to(bill: Bill) -> Text {
  address = window.location.href
  "{address.cut('#').0}#{prefix}{codec.base64_url(json.encode(bill))}"
}

fn decode(code: Str) -> Bill? {
  bytes = try codec.from_base64(code)
  read_bill(try bytes.utf8())
}

task read_link {
  restart on router.fragment()

  fragment = router.fragment()
  code = fragment.strip_prefix(prefix) else return
  own = dinner.newest()
  match decode(code) {
    some(shared) if own == sample.dinner() or own == shared => open(shared)
    some(shared) => @offered = shared
    none =>
      toasts.show("That link is damaged. Ask for it to be sent again.", kind: :error, duration: 0s)
  }

  // If the bill stayed in the address, a reload would open it again over any later changes.
  router.replace("./")
}

fn open(shared: Bill) {
  serving.put_down()
  dinner.change_and_tell("Opened a copy of the shared bill.", bill => bill = copy shared)
  @offered = none
}

pub view LinkQuestion() {
  shared = @offered else return

  <dialog.AlertDialog aria-label="Open the shared bill?" on.close={@offered = none}>
    <form on.submit={open(shared)}>
      <h2>"Open the shared bill?"</h2>
      <p>"It takes the place of the bill that you have in this browser."</p>
      <footer>
        <button type="button" on.click={@offered = none}>"Cancel"</button>
        <button class="primary">"Open it"</button>
      </footer>
    </form>
  </dialog.AlertDialog>
}
