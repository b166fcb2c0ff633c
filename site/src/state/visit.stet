// Whether the page is for making a card or for opening one, which its address decides.
import router
import ../rules/link
import ./desk
import ./work

pub type Purpose = making | opening | broken_link

pub var purpose = Purpose.making

task follow_address {
  restart on router.fragment()

  code = router.fragment()
  if code.is_empty() {
    @purpose = :making
    desk.lay_out(work.card)
  } else if link.card_in(code) is some(gift) {
    @purpose = :opening
    desk.lay_out(gift)
  } else {
    @purpose = :broken_link
  }

  desk.put_back()
}
