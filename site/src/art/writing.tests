// These go by the stitches that are drawn, and not by the room that they were fitted to.
import ../rules/card { Card, Mark, Shape, Zip }
import ../rules/geometry { Spot, distance, distance_to_line, encloses }
import ../rules/outlook { Outlook }
import ../rules/track { Track }
import ../support/recognizing { Seen, from_the_left, letters_in }
import ../support/strokes { sewn, straight, track_of }
import ../support/texts { greeting }
import ./marks { look_of }
import ./obstacles { room_among }
import ./outline { outline }

const middle = Spot { x: 480, y: 380 }

fn wide() -> Track { straight(100.0, 360.0, 860.0, 360.0) }

// Each track goes in the next sheet down, and the shapes go on the bottom one.
fn card_with(tracks: [Track], shapes: [Shape] = []) -> Card {
  var card = Card.blank()
  for sheet, track in tracks { card.sew(sheet, Zip { track, tape: :ink }) }
  for shape in shapes {
    card.draw(card.sheets.size - 1, Mark { shape, thread: :ink, gauge: :medium })
  }

  card
}

// Unless it says that it doesn't fit, this expects all of the message to show.
fn write_on(card: Card, text: Str) -> Writing {
  (opened, bottom) = (Outlook(card.tracks()).opened, card.sheets.size - 1)
  writing = written(text, room_among(card.sheets[bottom].marks, opened))
  expect unicode.words(lines_of(writing).join("")).join("") == unicode.words(text).join("")
  runs = writing.lines.flat_map(line => line)
  expect runs.all(run => run.setting.height == height_of(writing))
  for i in 1..writing.lines.size {
    (above, below) = (writing.lines[i - 1][0].setting, writing.lines[i][0].setting)
    expect below.center.y - above.center.y > 1.3 * above.height
  }

  if writing.fits {
    cover = opened.cover_of(bottom)
    zippers = opened.layers.flat_map(layer => layer.zippers)
    (teeth, stroke) = (zippers.flat_map(zipper => zipper.teeth()), 0.085 * height_of(writing))
    for at in stitches_of(writing) {
      expect cover.shows(at) and teeth.all(tooth => distance(at, tooth.at) > 8.0 + stroke)
      expect zippers.all(zipper => distance(at, zipper.slider().at) > 28.0 + stroke)
    }

    expect writing.points().all(at => cover.shows(at))
  }

  writing
}

fn lines_of(writing: Writing) -> List<Text> {
  writing.lines.map(runs => runs.map(run => run.text).join(" "))
}

fn height_of(writing: Writing) -> F64 { writing.lines[0][0].setting.height }

// The first figure is a shadow.
fn lines_in(look: Look) -> List<List<Point>> {
  if look is :drawn(figures) { figures[1].lines } else { [] }
}

fn stitches_of(writing: Writing) -> List<Point> {
  writing.lines
    .flat_map(runs => runs.flat_map(run => lines_in(run.look(:ink))))
    .flat_map(line => line)
}

fn typed_in(writing: Writing) -> List<Text> {
  writing.lines.flat_map(runs => runs.filter(run => run.is_typed).map(run => run.text))
}

test "the greeting fills a wide opening, and shrinks into a smaller one" {
  large = write_on(card_with([wide()]), greeting)
  small = write_on(card_with([wide(), straight(260.0, 380.0, 720.0, 340.0)]), greeting)
  expect height_of(large) >= 34.0 and height_of(large) > height_of(small) >= 20.0
  for writing in [large, small] {
    expect writing.fits and writing.lines.size > 2 and lines_of(writing).join(" ") == greeting
    expect typed_in(writing).is_empty()
  }
}

test "a message that doesn't fit is set at 16 round the opening, wherever that is" {
  (x, y) = each((400.0, 360.0), (700.0, 120.0))
  writing = write_on(card_with([straight(x, y, x + 160.0, y)]), greeting)
  expect not writing.fits and height_of(writing) == 16.0 and lines_of(writing).join(" ") == greeting
  expect distance(writing.lines[writing.lines.size / 2][0].setting.center, point(x + 80.0, y))
    < 20.0
}

test "only the words that the alphabet lacks a character for are typed" {
  writing = write_on(card_with([wide()]), "Dear Mum,\nThank you.\nLove, Tom 🎂")
  expect lines_of(writing) == ["Dear Mum,", "Thank you.", "Love, Tom 🎂"]
  expect writing.fits and typed_in(writing) == ["🎂"]
  expect typed_in(write_on(card_with([wide()]), "Viele Grüße für dich")) == ["Grüße"]
}

test "a message keeps off a patch" {
  card = card_with([wide()], shapes: [:patch(:heart, middle)])
  writing = write_on(card, each("Dear Mum,\nThank you.\nLove, Tom 🎂", greeting))
  heart = lines_in(look_of(card.sheets[1].marks[0]))[0]
  expect writing.fits and height_of(writing) >= 20.0
  expect stitches_of(writing)
    .all(at => not encloses(heart, at) and distance_to_line(at, heart) > 8.0)
}

test "a message keeps off Words, and lies over yarn" {
  writing =
    write_on(card_with([wide()], shapes: [:words(each("X     X", "ЖЖЖЖЖ"), middle)]), greeting)
  expect writing.fits
  expect stitches_of(writing).all(at => (at.x - 480.0).abs() > 92.0 or (at.y - 380.0).abs() > 30.0)
  yarn = Shape.line([Spot { x: 200, y: 300 }, middle])
  expect write_on(card_with([wide()], shapes: [yarn]), greeting)
    == write_on(card_with([wide()]), greeting)
}

test "a message keeps off a patch where its own sheet's zipper carries that" {
  var card = card_with([wide()])
  card.remove_sheet(1)
  card.draw(0, Mark { shape: :patch(:heart, Spot { x: 480, y: 470 }), thread: :ink, gauge: :large })
  opened = Outlook(card.tracks()).opened
  expect room_among([], opened).spans(312, 2).size == 1
  expect room_among(card.sheets[0].marks, opened).spans(312, 2).size == 2
}

test "a short message is 70 tall, and a long one still fits" {
  expect height_of(write_on(card_with([wide()]), each("Hi", "\n  Hi \n\n"))) == 70.0
  expect write_on(card_with([wide()]), List.filled(8, "Thank you for everything.").join(" ")).fits
}

test "the greeting goes round the cloth that's left in the middle of a heart" {
  heart = outline(
    each(
      "M 0 -24 C 10 -52 50 -46 50 -14 C 50 12 20 28 0 46 C -20 28 -50 12 -50 -14 C -50 -46 -10 -52 0 -24",
      "M 0 46 C -20 28 -50 12 -50 -14 C -50 -46 -10 -52 0 -24 C 10 -52 50 -46 50 -14 C 50 12 20 28 0 46",
    )
  )[0]
  card = card_with([track_of(heart.map(at => point(480.0, 360.0) + at * 5.4))])
  expect not Outlook(card.tracks()).opened.cover_of(1).shows(point(480.0, 360.0))
  writing = write_on(card, greeting)
  expect writing.fits and lines_of(writing).join(" ") == greeting
}

test "a line of Hebrew starts at the right" {
  [first, age, last] =
    write_on(card_with([wide()]), "בן 60 לך").lines[0][..] else panic("it has three runs")
  expect first.setting.center.x > age.setting.center.x > last.setting.center.x
}

const pieces: List<Text> = [
  " ",
  "Å",
  "W",
  "ç,",
  "(Q)",
  "“5%/—;”",
  "love ",
  "\n",
  "Ø",
  "î",
  "🎂",
  "e\u{301}",
  "\u{a0}",
  ".",
]

test "whatever is sewn and written, all of it shows unless it doesn't fit" (
  scribbles: List<List<(u8, u8)>>,
  corners: ((u8, u8), (u8, u8)),
  choices: List<u8>,
) {
  set_time_limit(4m)
  var card = Card.blank()
  first: List<(u8, u8)> = [corners.0, (100, 100), corners.1]
  for track in sewn([first] + scribbles) {
    card.sew(0, Zip { track, tape: :ink }) catch _ { continue }
  }

  text = choices[..min(choices.size, 40)].map(n => pieces[Int(n) % pieces.size]).join("")
  _ = write_on(card, "I" + text)
}

test "any text at all can be written" (text: Text) {
  set_time_limit(4m)
  _ = write_on(
    card_with([straight(300.0, 360.0, 660.0, 360.0)]),
    unicode.first_graphemes(text, 30) + "!",
  )
}

test "the highest and lowest letters don't touch the lines beside them" {
  writing = write_on(card_with([wide()]), "ÇÇ,(Q 🎂\nÅÅÑ)Ê")
  [upper, lower] = writing.lines.map(runs => stitches_of(Writing { ..writing, lines: [runs] }))[..]
    else panic("it has two lines")
  expect upper.all(above => lower.all(below => below.y - above.y > 0.17 * height_of(writing)))
}

// A line as it's seen from the left, without its spaces. A browser sets a piece of type from the
// right if its first letter is Hebrew or Arabic.
fn seen_on(runs: [Run]) -> Text {
  from_the_left(runs.flat_map(run => match run.look(:ink) {
    :drawn(figures) => letters_in(figures[1].lines, run.setting.height)
    :typed(text, setting) => {
      first = text.chars.list().first_where(unicode.is_letter) else 'a'
      words = unicode.words(text)
      is_turned = unicode.script(first) is :hebrew | :arabic
      [
        Seen {
          x: setting.center.x,
          text: (if is_turned { words.reversed() } else { words }).join(""),
        },
      ]
    }
  }))
}

// The parts of a paragraph that runs from the right. Each one's words are read from the left.
const from_right: List<Text> = ["שלום", "سلام", "\u{fb2a}לום"]
const signs: List<Text> = ["10", "12", "3:45", "67%", "8₪", "9₪", "٢٣", "-", "–", "🎂"]

const from_left: List<Text> = [
  "TOM AND ANN", "VIELE Grüße TOM", "ROOM 12 – 14", "3 CATS", "Привет 10 8₪", "Łódź",
]

test "from the right, a paragraph's words and numbers are in order, and so is each phrase within it" (
  choices: List<u8>,
) {
  set_time_limit(4m)
  var parts: List<Text> = [from_right[0]]
  for choice in choices[..min(choices.size, 12)].map(n => Int(n)) {
    word = from_right[choice % from_right.size]
    match choice % 4 {
      0 => parts += [word]
      1 => parts += [word, from_left[choice / 4 % from_left.size], word]
      else => parts += [signs[choice / 4 % signs.size]]
    }
  }

  // Each word, with the part that it's in.
  var words = List<(Int, Text)>()
  for i, part in parts { words += unicode.words(part).map(word => (i, Text(word))) }
  writing = write_on(card_with([wide()]), parts.join(" "))
  for i, line in lines_of(writing) {
    count = unicode.words(line).size
    expect seen_on(writing.lines[i])
      == words[..count].sorted_by(word => -word.0).map(word => word.1).join("")
    words.remove_range(0, count)
  }
}

test "the stops and brackets round a number go with it, and a paragraph from the left is left alone" {
  (text, seen) = each(
    ("א (10 – 12)", "(12–10)א"),
    ("א 1, 2, 3!", "!3,2,1א"),
    ("א 10 – 12 TOM", "TOM12–10א"),
    ("א (TOM, ANN!)", "(TOM,ANN!)א"),
    ("א -5 10-12", "10-12-5א"),
    ("A א 1, 2, 3!", "Aא1,2,3!"),
  )
  var card = Card.blank()
  card.remove_sheet(1)
  expect write_on(card, text).lines.map(runs => seen_on(runs)) == [seen]
}
