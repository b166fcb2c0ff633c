// What a friend could get to, by pulling each slider as far as it goes, from the top sheet down.
import ./geometry { point }
import ./pile { Pile, Slider }
import ./track { Track }
import ./zipper { Zipper }

// Areas are measured by counting the points of a grid with this many columns and rows.
const columns = 48
const rows = 36
const cell = 20.0

// How much of the last sheet has to be uncovered, out of all that can be, for it to count as found.
const enough_to_find = 0.7

// `areas` has how much of each sheet can be uncovered.
pub type Outlook { pub readonly opened: Pile, areas: List<Int> }
  claim @opened.lifted == 0 and @areas.size == @opened.layers.size

  // Nothing in `opened` is out of a friend's reach, and nothing is left there for them to open.
  claim every sheet in 0..@opened.layers.size { is_opened(@opened, sheet) }

// Whether a sheet's sliders have all gone as far as they can, and its cloth has stopped swinging.
spec fn is_opened(pile: Pile, sheet: Int) -> Bool {
  require 0 <= sheet < pile.layers.size

  pile.layers[sheet].is_settled()
    and every zipper in pile.layers[sheet].zippers { is_pulled_out(pile, sheet, zipper) }
}

// Whether a slider has come from its stop along uncovered teeth, and can't open any further.
spec fn is_pulled_out(pile: Pile, sheet: Int, zipper: Zipper) -> Bool {
  (seam, parted) = (zipper.seam, zipper.parted)
  (parted == 0 or every tooth in 0..=parted { pile.is_uncovered(sheet, seam[tooth].at) })
    and (parted == seam.size - 1
      or not pile.is_uncovered(sheet, seam[parted].at)
      or not pile.is_uncovered(sheet, seam[parted + 1].at))
}

pub fn Outlook.new(sheets: [List<Track>]) -> Outlook {
  claim result.opened.is_of(sheets)

  var opened = Pile(sheets)
  for sheet in 0..sheets.size {
    invariant opened.is_of(sheets) and opened.lifted == 0
    invariant every above in 0..sheet { is_opened(opened, above) }
    invariant every below in sheet..sheets.size { opened.layers[below].is_shut() }

    open_sheet(edit opened, sheet)
  }

  Outlook { opened, areas: List.filled_by(sheets.size, sheet => area_uncovered(opened, sheet)) }
}

fn open_sheet(edit pile: Pile, sheet: Int) {
  proved require 0 <= sheet < pile.layers.size and pile.layers[sheet].is_shut()
  proved require every above in 0..sheet { pile.layers[above].is_settled() }
  spec before = old pile
  claim pile.has_seams_as(before) and pile.lifted == before.lifted
  claim every above in 0..sheet { identical(pile.layers[above], before.layers[above]) }
  claim every below in sheet + 1..pile.layers.size {
    if before.layers[below].is_shut() { pile.layers[below].is_shut() }
  }

  claim is_opened(pile, sheet)

  for zipper in 0..pile.layers[sheet].zippers.size {
    invariant pile.has_seams_as(before) and pile.lifted == before.lifted
    invariant every i, layer in pile.layers { i == sheet or identical(layer, before.layers[i]) }
    invariant every i, other in pile.layers[sheet].zippers {
      if i < zipper { is_pulled_out(before, sheet, other) } else { other.parted == 0 }
    }

    slider = Slider { sheet, zipper }
    _ = pile.pull(slider, pile.zipper(slider).last())
  }

  pile.settle()
}

fn area_uncovered(pile: Pile, sheet: Int) -> Int {
  cover = pile.cover_of(sheet)
  var area = 0
  for row in 0..rows {
    for column in 0..columns {
      if cover.shows(point(F64(column) + 0.5, F64(row) + 0.5) * cell) { area += 1 }
    }
  }

  area
}

pub fn Outlook.can_be_seen(self, sheet: Int) -> Bool { (@areas.get(sheet) else 0) > 0 }

pub fn Outlook.is_stuck(self, slider: Slider) -> Bool { @opened.zipper(slider).parted == 0 }

pub fn Outlook.stuck_in(self, sheet: Int) -> Int {
  @opened.sliders().count(slider => slider.sheet == sheet and @is_stuck(slider))
}

// The lowest sheet that can be seen, which is the bottom one in a card that's well made.
pub fn Outlook.last_sheet(self) -> Int { @areas.find_last_where(area => area > 0) else 0 }

// The lowest sheet that's well uncovered in a pile of this card, with none of its sheets lifted
// off.
pub fn Outlook.depth_found(self, pile: Pile) -> Int {
  for sheet in reverse 1..=@last_sheet() {
    if F64(area_uncovered(pile, sheet)) >= enough_to_find * F64(@areas[sheet]) { return sheet }
  }

  0
}
