// What a friend could get to, by pulling each slider as far as it goes, from the top sheet down.
import ./geometry { point }
import ./pile { Pile, Slider }
import ./track { Track }

// Areas are measured by counting the points of a grid with this many columns and rows.
const columns = 48
const rows = 36
const cell = 20.0

// How much of the last sheet has to be uncovered, out of all that can be, for it to count as found.
const enough_to_find = 0.7

// `areas` has how much of each sheet can be uncovered.
pub type Outlook { pub readonly opened: Pile, areas: List<Int> }

pub fn Outlook.new(sheets: [List<Track>]) -> Outlook {
  var opened = Pile(sheets)
  for slider in opened.sliders() {
    _ = opened.pull(slider, opened.zipper(slider).last())
    opened.settle()
  }

  Outlook { opened, areas: List.filled_by(sheets.size, sheet => area_uncovered(opened, sheet)) }
}

fn area_uncovered(pile: Pile, sheet: Int) -> Int {
  cover = pile.cover_of(sheet)
  var area = 0
  for row in 0..rows {
    for column in 0..columns {
      if cover.shows(point(F64(column) + 0.5, F64(row) + 0.5) * cell) { area += 1 }
    }
  }

  area
}

pub fn Outlook.can_be_seen(self, sheet: Int) -> Bool { (@areas.get(sheet) else 0) > 0 }

pub fn Outlook.is_stuck(self, slider: Slider) -> Bool { @opened.zipper(slider).parted == 0 }

pub fn Outlook.stuck_in(self, sheet: Int) -> Int {
  @opened.sliders().count(slider => slider.sheet == sheet and @is_stuck(slider))
}

// The lowest sheet that can be seen, which is the bottom one in a card that's well made.
pub fn Outlook.last_sheet(self) -> Int { @areas.find_last_where(area => area > 0) else 0 }

// The lowest sheet that's well uncovered in a pile of this card, with none of its sheets lifted
// off.
pub fn Outlook.depth_found(self, pile: Pile) -> Int {
  for sheet in reverse 1..=@last_sheet() {
    if F64(area_uncovered(pile, sheet)) >= enough_to_find * F64(@areas[sheet]) { return sheet }
  }

  0
}
