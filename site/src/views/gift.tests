// A friend who reads a card's message.
import test_tabs { BrowserTab, css, wait }
import ../rules/geometry { encloses, point }
import ../support/gestures {
  draw, open_blank_card, open_calm, open_written, pull_to, tap_slider, write,
}
import ../support/reading { attribute_of, message_lines, message_stitches, opening_of }
import ../support/recognizing { line_from_the_left }
import ../support/texts { dear_nan, greeting }

with test_tabs

fn friend_of(maker: BrowserTab) -> BrowserTab {
  maker.click("Send")
  open_calm("/#" + (maker.value("Link to your card").cut('#').1 else ""), browser: "phone")
}

// What's under the card, which has to come and go with "You found it!".
fn transcript(tab: BrowserTab) -> Text? {
  text = tab.texts(css(".transcript")).first()
  expect (tab.texts(css(".hint")) == ["You found it!"]) == (text is not none)
  text
}

test "the greeting is under the card just while all of it shows, and pulling never refits it" {
  maker = open_written(greeting)
  stitches = message_stitches(maker)
  friend = friend_of(maker)
  expect maker.count(css(".alert")) == 0
  friend.resize(each(390, 1280), 800)
  card = friend.bounding_box(css(".cloth-card"))
  expect transcript(friend) is none
  pull_to(friend, 1, point(760.0, 360.0))
  expect transcript(friend) is none and not friend.screen().contains("birthday")
  expect message_stitches(friend) == stitches
  expect attribute_of(friend, ".message", "aria-hidden") == "true"
  tap_slider(friend, 1)
  opening = opening_of(friend, 1)
  expect message_stitches(friend) == stitches and stitches.all(at => encloses(opening, at))
  expect transcript(friend) == greeting and friend.screen().contains("birthday")
  below = friend.bounding_box(css(".transcript"))
  expect friend.bounding_box(css(".cloth-card")) == card
  expect card.y + card.height < below.y and below.y + below.height < 800.0
  friend.click("Zip it up")
  expect transcript(friend) is none
}

test "a message under two zippers isn't found with only the outer one open" {
  maker = open_written(greeting)
  maker.click("Zipper")
  draw(maker, [(260.0, 380.0), (720.0, 340.0)])
  friend = friend_of(maker)
  tap_slider(friend, 1)
  expect transcript(friend) is none
  tap_slider(friend, 2)
  opening = opening_of(friend, 2)
  expect transcript(friend) == greeting and message_lines(friend, 3).join(" ") == greeting
  expect message_stitches(friend).all(at => encloses(opening, at))
}

test "a message that doesn't fit still arrives whole, even if none of it shows on the cloth" {
  (text, read_back) =
    each((Text(greeting), Text(greeting)), ("a" + "\n".repeat(20) + "b", Text("a b")))
  maker = open_blank_card()
  draw(maker, [(400.0, 360.0), (560.0, 360.0)])
  write(maker, text)
  friend = friend_of(maker)
  pull_to(friend, 1, point(440.0, 360.0))
  expect transcript(friend) is none
  tap_slider(friend, 1)
  expect transcript(friend) == read_back
}

test "the message is found by its own zipper, whatever is under another" {
  maker = open_blank_card()
  draw(maker, [(200.0, 180.0), (760.0, 180.0)])
  draw(maker, [(200.0, 540.0), (760.0, 540.0)])
  write(maker, "Hello you")
  maker.click("Words")
  maker.type("Your words", "Not this one")
  draw(maker, [(480.0, 540.0)])
  friend = friend_of(maker)
  zipper = each(1, 2)
  friend.press_in("Zipper {zipper} in sheet 1", "end")
  wait(1s)
  expect (transcript(friend) == "Hello you") == (zipper == 1)
}

test "a card of one sheet gives its message at once, with its line breaks, and fits a phone" {
  maker = open_blank_card()
  maker.click("Remove this sheet")
  write(maker, "<b>a\nb\n\nc " + "w".repeat(40))
  friend = friend_of(maker)
  friend.resize(390, 800)
  wait(1s)
  expect (transcript(friend) else "").starts_with("<b>a")
  expect friend.bounding_box(css(".transcript")).height > 150.0
  expect not friend.overflows_horizontally(css("html"))
}

test "a message with everyday punctuation is all embroidered, and arrives as it was typed" {
  maker = open_written(dear_nan)
  expect maker.count(css(".trouble")) == 0
  friend = friend_of(maker)
  expect maker.count(css(".alert")) == 0
  tap_slider(friend, 1)
  opening = opening_of(friend, 1)
  expect friend.count(css(".typed")) == 0 and message_lines(friend, 2).join(" ") == dear_nan
  expect message_stitches(friend).all(at => encloses(opening, at))
  expect transcript(friend) == dear_nan
}

test "typed words of any script are all in view" {
  set_time_limit(2m)
  text = each(
    "ЖШЩ ЮЖЩШ ЖЖЖЖЖЖЖЖ",
    "🎂🎂🎂🎂🎂🎂🎂🎂🎂",
    "WWWWWWWWWW#",
    "生日快乐，我们永远爱你",
    "מזל טוב אמא!",
  )
  friend = friend_of(open_written(text))
  tap_slider(friend, 1)
  (card, opening) = (friend.bounding_box(css(".cloth-card")), opening_of(friend, 1))
  boxes = friend.bounding_boxes(css(".message text"))
  expect transcript(friend) == text and not boxes.is_empty()
  for box in boxes {
    for x in [box.x, box.x + box.width] {
      for y in [box.y, box.y + box.height] {
        expect encloses(opening, point(x - card.x, y - card.y) * (960.0 / card.width))
      }
    }
  }
}

test "numbers in Hebrew and Arabic follow from the right, and Latin letters from the left" {
  maker = open_written("נתראה בשעה 10 – 12")
  expect maker.count(css(".trouble")) == 0
  expect [1, 2].map(line => line_from_the_left(maker, line)) == ["#", "12–10"]
  maker.press("ctrl+a")
  maker.paste("Your message", "نراكم الساعة 10 - 12\nשלום Tom and Ann\nשלום 1 2 3")
  friend = friend_of(maker)
  tap_slider(friend, 1)
  expect [1, 2, 3, 4].map(line => line_from_the_left(friend, line))
    == ["#", "12-10#", "TOMANDANN#", "321#"]
}
