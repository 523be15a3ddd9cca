// The ways to get the result to one's friends.
import icons { Icon }
import widgets/menus
import widgets/toasts
import ./chat_text
import ./dinner
import ./links

pub view SendMenu() {
  <menus.Menu class="outlined" disabled={dinner.bill.diners.is_empty()}>
    view label() { <Icon name={icons.send}/>"Send" }
    <menus.MenuItem
      on.click={copy_text("the repayments", chat_text.for_everyone(dinner.bill, dinner.outcome))}
    >
      "Copy who pays whom"
    </menus.MenuItem>
    <menus.MenuItem on.click={copy_text("the link", links.link_to(dinner.bill))}>
      "Copy a link to this bill"
    </menus.MenuItem>
    <menus.MenuItem on.click={Window.print()}>"Print the slips"</menus.MenuItem>
  </menus.Menu>
}

pub action copy_text(what: Text, text: Text) {
  queue if running

  if await Clipboard.write(text) {
    toasts.show("Copied {what}.", kind: :success)
  } else {
    toasts.show("This browser wouldn't copy {what}.", kind: :error)
  }
}
