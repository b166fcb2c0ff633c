// The dialog that hands over the card's link.
import browser
import icons { Icon }
import widgets/dialog { Dialog }
import ../rules/link
import ../state/desk
import ../state/warnings

// Some mail and chat programs cut off a link that's longer than this.
const comfortable_length = 4000

pub view Share(on.close) {
  var page_address: Text = window.location.href.cut('#').0
  live address = "{@page_address}#{link.code_of(desk.card)}"
  var outcome = ""

  action copy_link() {
    skip if running

    is_copied = await Clipboard.write(@address)
    @outcome = if is_copied {
      "Copied."
    } else {
      "This browser wouldn't copy it. Select the link, and copy it yourself."
    }
  }

  <Dialog aria-label="Send your card" on.close={on.close()}>
    <div class="stack">
      <h2>"Send your card"</h2>
      <p>"The whole card is in this link, with its zippers shut. Nothing is uploaded."</p>
      if warnings.before_sending() is some(warning) { <p class="alert warning">{warning}</p> }
      if @address.size > comfortable_length {
        <p class="alert">
          "This is a long link, and some apps may cut it short. Try it after you've pasted it."
        </p>
      }
      <input aria-label="Link to your card" readonly value={@address}/>
      <div class="row">
        <button class="primary" autofocus on.click={copy_link()}>
          <Icon name={icons.link}/>"Copy link"
        </button>
        <button on.click={on.close()}>"Done"</button>
        <span role="status">{@outcome}</span>
      </div>
    </div>
  </Dialog>
}
