import test_tabs { BrowserTab, css, wait }
import ../rules/geometry { point }
import ../support/gestures { draw, embroider, open_blank_card, open_calm, open_written }
import ../support/reading {
  attribute_of, captions, marks_on, message_lines, message_stitches, sheets_drawn, stitches_in,
  stitching_of,
}
import ../support/texts { greeting }

with test_tabs

const box = "Your message"

fn count(tab: BrowserTab) -> Text { tab.texts(css("#message-count")).join("") }

fn color(tab: BrowserTab) -> Text { stitching_of(tab, ".sheet .line:first-child", "stroke") }

test "the message shows on the bottom sheet as it's typed, and emptying the box removes it" {
  tab = open_written("H")
  expect message_lines(tab, 2) == ["H"] and sheets_drawn(tab) == 1
  tab.press("i")
  heights = message_stitches(tab).map(at => at.y).sorted()
  expect (heights[heights.size - 1] - heights[0]).is_near(70.0, 0.11) and count(tab) == "2 of 300"
  for tool in ["Yarn", "Message"] { tab.click(tool) }
  expect tab.value(box) == "Hi"
  tab.type(box, "")
  expect tab.count(css(".message")) == 0
  tab.click("Undo")
  expect message_lines(tab, 2) == ["Hi"] and tab.value(box) == "Hi"
  tab.click("Undo")
  expect tab.count(css(".message")) == 0 and tab.value(box) == ""
}

test "a keyboard alone writes a message of several lines, colors it and undoes it" {
  tab = open_blank_card()
  tab.press_in("Message", "enter")
  for key in ["space", "a", "enter", "b", "tab", "enter"] { tab.press(key) }
  expect (tab.value(box), message_lines(tab, 2), color(tab)) == (" a\nb", ["a", "b"], "#fff6e3")
  tab.press("shift+tab")
  tab.press("ctrl+z")
  expect (tab.value(box), color(tab)) == (" a\nb", "#f59bb4")
  tab.press("ctrl+z")
  expect tab.value(box) == ""
  tab.press("ctrl+y")
  expect message_lines(tab, 2) == ["a", "b"] and tab.is_enabled("Redo")
  tab.press("c")
  expect tab.is_disabled("Redo")
}

test "what would go past 300 characters is refused whole, and a reload keeps all 300" {
  thanks = List.filled(8, "Thank you for everything.").join(" ")
  tab = open_written(thanks)
  expect count(tab) == "207 of 300" and tab.count(css(".trouble")) == 0
  tab.paste(box, " x".repeat(47))
  expect tab.is_visible("A message holds 300 characters at most, and that would make 301.")
  expect tab.value(box) == thanks and message_lines(tab, 2).join(" ") == thanks
  more = " x".repeat(46) + each("!", "👨‍👩‍👧")
  tab.paste(box, more)
  tab.press("y")
  expect count(tab) == "300 of 300" and tab.value(box) == thanks + more
  tab.reload()
  tab.click("Message")
  expect tab.value(box) == thanks + more and message_lines(tab, 2).join(" ") == thanks + more
}

test "a refusal leaves the caret where it was" {
  tab = open_written("ac")
  tab.press("left")
  tab.paste(box, "x".repeat(299))
  tab.press("b")
  expect tab.value(box) == "abc"
}

test "a message keeps its own color, even when it's wiped and written again" {
  tab = open_written("Hi")
  for choice in ["Teal", "Yarn", "Gold", "Message"] { tab.click(choice) }
  expect tab.attribute("Teal", "aria-pressed") == "true"
  for text in ["", "Yo"] { tab.type(box, text) }
  expect color(tab) == "#1b8f8f"
}

test "the message moves to a new bottom sheet, and Undo gives its old lines back" {
  tab = open_written(greeting)
  before = message_stitches(tab)
  tab.click("Zipper")
  draw(tab, [(260.0, 380.0), (720.0, 340.0)])
  expect message_lines(tab, 2).is_empty()
  tab.click("Message")
  expect message_lines(tab, 3).join(" ") == greeting
  expect message_stitches(tab).all(at => 260.0 < at.x < 720.0) and message_stitches(tab) != before
  tab.click("Undo")
  expect message_stitches(tab) == before
  tab.click("Redo")
  expect message_lines(tab, 3).join(" ") == greeting
}

test "a patch moves the message out of its way" {
  tab = open_written("Dear Mum,\nThank you.\nLove, Tom 🎂")
  expect message_lines(tab, 2) == ["Dear Mum,", "Thank you.", "Love, Tom 🎂"]
  expect tab.texts(css(".sheet text")) == ["🎂"]
  for has_patch in [false, true] {
    is_clear =
      message_stitches(tab).all(at => (at.x - 480.0).abs() > 48.0 or not (340.0 < at.y < 390.0))
    expect is_clear == has_patch and tab.count(css(".trouble")) == 0
    tab.click("Patch")
    draw(tab, [(480.0, 380.0)])
  }
}

test "the message stays at the bottom when its sheet is moved up or removed" {
  tab = open_written("Hi")
  tab.focus(css(".sheet-list li:first-child > button:not(.sheet-row)"))
  for key in ["space", "down", "space"] { tab.press(key) }
  wait(1s)
  expect message_lines(tab, 2) == ["Hi"] and attribute_of(tab, ".ground", "fill") == "#3f8468"
  tab.click("Remove this sheet")
  expect message_lines(tab, 1) == ["Hi"]
}

test "the bottom sheet shows for as long as the tool is in hand, and choosing another puts it down" {
  tab = open_written("Hi")
  for step in ["Preview", "Back to my card"] { tab.click(step) }
  expect message_lines(tab, 2) == ["Hi"]
  for step in ["New", "Blank card"] { tab.click(step) }
  expect tab.is_visible("Cloth of sheet 2") and tab.is_visible(box)
  tab.click("Sheet 1")
  expect tab.is_visible("Cloth of sheet 1") and not tab.is_visible(box)
}

test "typing in two tabs at once keeps what both typed, and Undo can't erase the other's" {
  first = open_written("One")
  second = open_calm()
  second.click("Message")
  second.type(box, "One two")
  wait(1s)
  expect first.value(box) == "One two" and first.is_disabled("Undo")
  first.paste(box, " three")
  wait(1s)
  expect second.value(box) == "One two three"
  first.click("Undo")
  expect first.value(box) == "One two"
}

test "Unpick takes out the message, but not through the cloth above it" {
  tab = open_written(greeting)
  for choice in ["Unpick", "Sheet 1"] { tab.click(choice) }
  draw(tab, [(480.0, 420.0)])
  tab.click("Sheet 2")
  draw(tab, [(480.0, 650.0)])
  expect message_lines(tab, 2).join(" ") == greeting
  draw(tab, [(480.0, 420.0)])
  tab.click("Message")
  expect message_lines(tab, 2).is_empty() and tab.value(box) == ""
}

const too_long =
  "Your message doesn't fit where your friend can see it. Try fewer words, or a longer zipper."

const no_way_in = "Your friend can't get past sheet 1 yet. It needs a zipper that they can pull."

// What the list says of sheet 2, and what Send warns of.
fn warnings(tab: BrowserTab) -> (Text, List<Text>) {
  tab.click("Send")
  alerts = tab.texts(css(".alert"))
  tab.click("Done")
  (captions(tab)[1], alerts)
}

test "the maker is warned of a message that doesn't fit, until it has an opening that it does" {
  tab = open_blank_card()
  draw(tab, [(400.0, 360.0), (560.0, 360.0)])
  gestures.write(tab, greeting)
  expect warnings(tab) == ("Doesn't fit", [too_long])
  for choice in ["Unpick", "Sheet 1"] { tab.click(choice) }
  draw(tab, [(520.0, 360.0)])
  expect warnings(tab) == ("No way in", [no_way_in])
  tab.click("Zipper")
  draw(tab, [(100.0, 200.0), (860.0, 200.0)])
  expect warnings(tab) == ("0 zippers", [])
  tab.click("Sheet 2")
  expect message_lines(tab, 2).join(" ") == greeting
  expect message_stitches(tab).all(at => 90.0 < at.y < 420.0)
}

test "hidden Words are warned of only while the card has no message" {
  tab = open_written("Hi")
  tab.click("Words")
  tab.type("Your words", "PS")
  draw(tab, [(480.0, 660.0)])
  expect warnings(tab) == ("0 zippers", [])
  tab.click("Message")
  tab.type(box, "")
  expect warnings(tab).0 == "Message hidden"
}

test "the list has a hidden slider before hidden Words, and Send doesn't mention the slider" {
  tab = open_blank_card()
  draw(tab, [(400.0, 360.0), (560.0, 360.0)])
  tab.click("Sheet 2")
  draw(tab, [(100.0, 620.0), (860.0, 620.0)])
  for step in ["Sheet 3", "Remove this sheet"] { tab.click(step) }
  embroider(tab, 2, "Hi", 480.0, 100.0)
  expect warnings(tab)
    == (
      "1 slider hidden",
      ["Your friend can get to sheet 2, but the cloth above hides its message."],
    )
  gestures.write(tab, greeting)
  expect warnings(tab) == ("Doesn't fit", [too_long])
  for choice in ["Unpick", "Sheet 1"] { tab.click(choice) }
  draw(tab, [(520.0, 360.0)])
  expect warnings(tab) == ("No way in", [no_way_in])
}

test "Send warns of a long link, as well as of a message that doesn't fit" {
  expect warnings(open_written("👨‍👩‍👧".repeat(10))).1.is_empty()
  expect warnings(open_written("👨‍👩‍👧".repeat(300))).1 == [
    too_long,
    "This is a long link, and some apps may cut it short. Try it after you've pasted it.",
  ]
}

test "a tap on the cloth changes nothing with Message, and with Yarn is a dot on the bottom sheet" {
  tab = open_written("Hi")
  link = tab.attribute("Preview", "href")
  draw(tab, [(480.0, 600.0)])
  expect tab.is_visible("Type in the box, and the message finds its own place.")
  expect tab.attribute("Preview", "href") == link
  tab.click("Yarn")
  draw(tab, [(480.0, 600.0)])
  dot = stitches_in(tab, ".sheet-2 .mark")
  expect marks_on(tab, 2) == 1 and not dot.is_empty() and dot.all(at => at == point(480.0, 600.0))
  expect tab.attribute("Preview", "href") != link
}
