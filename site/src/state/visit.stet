// Whether the page is for making a card or for opening one, which its address decides.
import router
import ../rules/link
import ./desk
import ./running
import ./work

pub type Purpose = making | opening | broken_link

var is_link_broken = false

// Whether "Open it for me" was running when the address last changed.
pub var came_from_run = false

// The friend's screen shows only while the pile is a friend's, so the pile's rules cover it.
pub live purpose: Purpose = if @is_link_broken {
  :broken_link
} else if desk.pile.holder == :friend {
  :opening
} else {
  :making
}

task follow_address {
  restart on router.fragment()

  code = router.fragment()
  @is_link_broken = false
  @came_from_run = running.is_running
  if code.is_empty() {
    desk.hand_to(:maker, work.card)
  } else if link.card_in(code) is some(gift) {
    desk.hand_to(:friend, gift)
  } else {
    @is_link_broken = true
    desk.put_back()
  }
}
