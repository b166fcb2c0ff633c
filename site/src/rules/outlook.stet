// What a friend could get to, by pulling each slider as far as it goes, from the top sheet down.
import ./geometry { Point, point }
import ./pile { Pile, Slider }
import ./track { Track }
import ./zipper { Zipper }

// Areas are measured by counting the points of a grid with this many columns and rows.
const columns = 48
const rows = 36
const cell = 20.0

// How much of a sheet has to be uncovered, out of all that can be, for it to count as found.
const percent_to_find = 70

// And the same for the surprise on the bottom sheet.
const percent_to_read = 90

// `areas` has how much of each sheet can be uncovered.
pub type Outlook { pub readonly opened: Pile, areas: List<Int> }
  claim @opened.lifted == 0 and @areas.size == @opened.layers.size

  // Nothing in `opened` is out of a friend's reach, and nothing is left there for them to open.
  claim every sheet in 0..@opened.layers.size { is_opened(@opened, sheet) }
  claim every sheet, area in @areas { area == area_in_view(@opened, sheet) }

// Whether a sheet's sliders have all gone as far as they can, and its cloth has stopped swinging.
spec fn is_opened(pile: Pile, sheet: Int) -> Bool {
  require 0 <= sheet < pile.layers.size

  pile.layers[sheet].is_settled()
    and every zipper in pile.layers[sheet].zippers { is_pulled_out(pile, sheet, zipper) }
}

// Whether a slider has come from its stop along uncovered teeth, and can't open any further.
spec fn is_pulled_out(pile: Pile, sheet: Int, zipper: Zipper) -> Bool {
  (seam, parted) = (zipper.seam, zipper.parted)
  (parted == 0 or every tooth in 0..=parted { pile.is_uncovered(sheet, seam[tooth].at) })
    and (parted == seam.size - 1
      or not pile.is_uncovered(sheet, seam[parted].at)
      or not pile.is_uncovered(sheet, seam[parted + 1].at))
}

pub fn Outlook.new(sheets: [List<Track>]) -> Outlook {
  claim result.opened.is_of(sheets)

  var opened = Pile(sheets)
  for sheet in 0..sheets.size {
    invariant opened.is_of(sheets) and opened.lifted == 0
    invariant every above in 0..sheet { is_opened(opened, above) }
    invariant every below in sheet..sheets.size { opened.layers[below].is_shut() }

    open_sheet(edit opened, sheet)
  }

  Outlook { opened, areas: List.filled_by(sheets.size, sheet => area_uncovered(opened, sheet)) }
}

fn open_sheet(edit pile: Pile, sheet: Int) {
  proved require 0 <= sheet < pile.layers.size and pile.layers[sheet].is_shut()
  proved require every above in 0..sheet { pile.layers[above].is_settled() }
  spec before = old pile
  claim pile.has_seams_as(before) and pile.lifted == before.lifted
  claim every above in 0..sheet { identical(pile.layers[above], before.layers[above]) }
  claim every below in sheet + 1..pile.layers.size {
    if before.layers[below].is_shut() { pile.layers[below].is_shut() }
  }

  claim is_opened(pile, sheet)

  for zipper in 0..pile.layers[sheet].zippers.size {
    invariant pile.has_seams_as(before) and pile.lifted == before.lifted
    invariant every i, layer in pile.layers { i == sheet or identical(layer, before.layers[i]) }
    invariant every i, other in pile.layers[sheet].zippers {
      if i < zipper { is_pulled_out(before, sheet, other) } else { other.parted == 0 }
    }

    slider = Slider { sheet, zipper }
    _ = pile.pull(slider, pile.zipper(slider).last())
  }

  pile.settle()
}

fn grid_point(index: Int) -> Point {
  point(F64(index % columns) + 0.5, F64(index / columns) + 0.5) * cell
}

spec fn area_in_view(pile: Pile, sheet: Int) -> Int {
  opaque

  claim result >= 0 and (result > 0) == is_in_view(pile, sheet)

  range_list(0, columns * rows).count(index => pile.is_uncovered(sheet, grid_point(index)))
}

spec fn is_in_view(pile: Pile, sheet: Int) -> Bool {
  any index in 0..columns * rows { pile.is_uncovered(sheet, grid_point(index)) }
}

fn area_uncovered(pile: Pile, sheet: Int) -> Int {
  claim result == area_in_view(pile, sheet)

  cover = pile.cover_of(sheet)
  var area = 0
  for index in 0..columns * rows {
    if cover.shows(grid_point(index)) { area += 1 }
  }

  area
}

pub fn Outlook.can_be_seen(self, sheet: Int) -> Bool {
  claim result == is_in_view(@opened, sheet)

  (@areas.get(sheet) else 0) > 0
}

// A slider can't leave its stop unless its first two teeth are uncovered.
spec fn cannot_start(pile: Pile, sheet: Int, zipper: Zipper) -> Bool {
  zipper.seam.size < 2 or any tooth in 0..2 { not pile.is_uncovered(sheet, zipper.seam[tooth].at) }
}

pub fn Outlook.is_stuck(self, slider: Slider) -> Bool {
  require @opened.has(slider)
  claim result == cannot_start(@opened, slider.sheet, @opened.zipper(slider))

  @opened.zipper(slider).parted == 0
}

pub fn Outlook.stuck_in(self, sheet: Int) -> Int {
  claim if 0 <= sheet < @opened.layers.size {
    result == @opened.layers[sheet].zippers.count(zipper => cannot_start(@opened, sheet, zipper))
  }

  layer = @opened.layers.get(sheet) else return 0
  layer.zippers.count(zipper => zipper.parted == 0)
}

// The lowest sheet that can be seen, which is the bottom one in a card that's well made.
pub fn Outlook.last_sheet(self) -> Int {
  claim every sheet in 0..@areas.size { is_in_view(@opened, sheet) == (sheet <= result) }

  @areas.find_last_where(area => area > 0) else 0
}

// Whether some of a sheet shows in this pile, and that's at least 70% of what the outlook uncovers.
spec fn Outlook.is_found(self, pile: Pile, sheet: Int) -> Bool {
  is_in_view(pile, sheet) and 10 * area_in_view(pile, sheet) >= 7 * area_in_view(@opened, sheet)
}

// The lowest sheet that's well uncovered in a pile of this card, with none of its sheets lifted
// off.
pub fn Outlook.depth_found(self, pile: Pile) -> Int {
  require pile.lifted == 0, pile.layers.size == @areas.size
  claim result == 0 or @is_found(pile, result)
  claim every deeper in result + 1..@areas.size { not @is_found(pile, deeper) }

  // Nobody is told that they've found a sheet while one above it is still shut.
  claim every above in 0..result { not pile.layers[above].is_shut() }

  // A friend who pulls every slider gets as deep as the maker was told.
  claim if identical(pile, @opened) and not @areas.is_empty() { result == @last_sheet() }

  // This looks below the last sheet too, since a long zipper can show more when it's partly open.
  for sheet in reverse 1..@areas.size {
    area = area_uncovered(pile, sheet)
    if area > 0 and 100 * area >= percent_to_find * @areas[sheet] { return sheet }
  }

  0
}

// How far a friend has got. `depth` is the lowest sheet that they've uncovered well.
pub data Progress { depth: Int = 0, has_found_surprise: Bool = false }

// How many of these points of the bottom sheet show.
spec fn count_in_view(pile: Pile, points: [Point]) -> Int {
  points.count(at => pile.is_uncovered(pile.layers.size - 1, at))
}

fn count_uncovered(pile: Pile, points: [Point]) -> Int {
  claim result == count_in_view(pile, points)

  cover = pile.cover_of(pile.layers.size - 1)
  points.count(at => cover.shows(at))
}

// What a friend opens the card to find, as points on its bottom sheet. That's the message that its
// maker wrote. If there's none, the sheet's Words or drawings stand in for one.
pub type Surprise = message(List<Point>) | stand_in(List<Point>)

pub fn Surprise.points(self) -> [Point] {
  match self {
    :message(points) | :stand_in(points) => points
  }
}

pub fn Outlook.progress_to(self, pile: Pile, surprise: Surprise) -> Progress {
  match surprise {
    :message(points) => @progress_to_message(pile, points)
    :stand_in(points) => @progress_to_stand_in(pile, points)
  }
}

// A stand-in counts only once its sheet is found too.
fn Outlook.progress_to_stand_in(self, pile: Pile, stand_in: [Point]) -> Progress {
  require pile.lifted == 0, pile.layers.size == @areas.size
  spec bottom = @areas.size - 1
  spec is_showing = stand_in.is_empty() or any at in stand_in { pile.is_uncovered(bottom, at) }
  claim result.depth == @depth_found(pile)

  // Nobody is told that they've found something that they can't see, or of which there's much more
  // to uncover.
  claim if result.has_found_surprise {
    0 < result.depth == bottom
      and is_showing
      and 10 * count_in_view(pile, stand_in) >= 9 * count_in_view(@opened, stand_in)
  }

  // A friend who pulls every slider is told, if they can see any of it.
  claim if identical(pile, @opened) and 0 < @last_sheet() == bottom and is_showing {
    result.has_found_surprise
  }

  depth = @depth_found(pile)
  if depth == 0 or depth < @areas.size - 1 { return Progress { depth } }
  shown = count_uncovered(pile, stand_in)
  is_enough = shown > 0 and 100 * shown >= percent_to_read * count_uncovered(@opened, stand_in)
  Progress { depth, has_found_surprise: stand_in.is_empty() or is_enough }
}

// A message decides by itself when it's found.
fn Outlook.progress_to_message(self, pile: Pile, message: [Point]) -> Progress {
  require pile.lifted == 0, pile.layers.size == @areas.size, not @areas.is_empty()
  spec bottom = @areas.size - 1
  claim result.depth == @depth_found(pile)

  // One that can be seen whole is found just when it is, however much else is still covered.
  claim if not message.is_empty() and every at in message { @opened.is_uncovered(bottom, at) } {
    result.has_found_surprise == every at in message { pile.is_uncovered(bottom, at) }
  }

  // It's never given away through a sheet that's shut.
  claim if result.has_found_surprise {
    every above in 0..bottom { not pile.layers[above].is_shut() }
  }

  // A friend who pulls every slider gets it, even if it doesn't fit, so long as there's a way in.
  claim if identical(pile, @opened) and @can_be_seen(bottom) { result.has_found_surprise }

  depth = @depth_found(pile)
  (shown, most) = (count_uncovered(pile, message), count_uncovered(@opened, message))
  has_found_surprise = if most == 0 {
    depth == @areas.size - 1
  } else if most == message.size {
    shown == most
  } else {
    100 * shown >= percent_to_read * most
  }

  Progress { depth, has_found_surprise }
}

// How much of a surprise shows once every slider has been pulled.
pub type Sight = whole | part | nothing

pub fn Outlook.sight_of(self, points: [Point]) -> Sight {
  require not @areas.is_empty()
  spec bottom = @areas.size - 1
  claim (result == :whole) == every at in points { @opened.is_uncovered(bottom, at) }
  claim (result == :nothing)
    == (not points.is_empty() and every at in points { not @opened.is_uncovered(bottom, at) })

  shown = count_uncovered(@opened, points)
  if shown == points.size { :whole } else if shown > 0 { :part } else { :nothing }
}
