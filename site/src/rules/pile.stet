// The sheets as they lie on the table, with each slider wherever it has been pulled to.
import ./geometry { Point, encloses }
import ./seam { follows, seams_of }
import ./track { Track }
import ./zipper { Zipper }

// Sheets are numbered from 0 at the top, and a sheet's zippers in the order they were sewn.
pub data Slider { sheet: Int, zipper: Int }

pub type Layer { tracks: List<Track>, pub readonly zippers: List<Zipper> }
  // However a sheet has been handled, its teeth go back to the places that their tracks give them.
  claim @zippers.size == @tracks.size
  claim every i in 0..@tracks.size { follows(@zippers[i].seam, @tracks[i]) }

pub fn Layer.is_shut(self) -> Bool { @zippers.all(zipper => zipper.parted == 0) }

pub fn Layer.is_at_rest(self) -> Bool { @zippers.all(Zipper.is_at_rest) }

fn Layer.shut(edit self) {
  claim @is_shut() and @has_seams_as(old self)

  for edit zipper in @zippers {
    zipper.slide_to(0)
    zipper.settle()
  }
}

// Who the card is in front of.
pub type Holder = maker | friend

// The first `lifted` sheets have been taken off, so that the maker can work on the next.
pub type Pile {
  pub readonly layers: List<Layer> = [],
  pub readonly lifted: Size = 0,
  pub readonly holder: Holder = :maker,
}
  claim @lifted == 0 or @lifted < @layers.size

  // A friend can't get at the surprise by taking a sheet off.
  claim if @holder == :friend { @lifted == 0 }

  // Only a change to the card changes a seam. Apart from that, a slider moves only when it's pulled
  // or its sheet is laid flat.
  claim every method except [refit] { @has_seams_as(old self) }
  claim every method except [refit, pull, flatten, put_back, hand_to] { @has_sliders_as(old self) }
  claim every method except [refit, lift, put_back, hand_to] { @lifted == old @lifted }
  claim every method except [hand_to] { @holder == old @holder }

pub spec fn Pile.has_seams_as(self, other: Pile) -> Bool {
  @layers.size == other.layers.size
    and every i in 0..@layers.size { @layers[i].has_seams_as(other.layers[i]) }
}

spec fn Layer.has_seams_as(self, other: Layer) -> Bool {
  @tracks == other.tracks
    and @zippers.size == other.zippers.size
    and every i in 0..@zippers.size { identical(@zippers[i].seam, other.zippers[i].seam) }
}

spec fn Pile.has_sliders_as(self, other: Pile) -> Bool {
  every slider: Slider {
    if other.has(slider) {
      @has(slider) and @zipper(slider).parted == other.zipper(slider).parted
    }
  }
}

pub fn Pile.tracks(self) -> List<List<Track>> { @layers.map(layer => layer.tracks) }

// Whether these are the tracks of each sheet.
pub spec fn Pile.is_of(self, sheets: [List<Track>]) -> Bool {
  @layers.size == sheets.size and every i in 0..sheets.size { @layers[i].tracks == sheets[i] }
}

// Whether every sheet is on, with its zippers shut.
pub spec fn Pile.is_as_sent(self) -> Bool {
  @lifted == 0 and every layer in @layers { layer.is_shut() }
}

// The openings in each of the sheets that lie over another.
pub type Cover { sheets: List<List<List<Point>>> }

pub fn Cover.shows(self, at: Point) -> Bool {
  @sheets.all(openings => openings.any(opening => encloses(opening, at)))
}

pub fn Pile.new(sheets: [List<Track>]) -> Pile {
  claim result.is_of(sheets) and result.is_as_sent()

  Pile { layers: sheets.map(laid_shut) }
}

fn laid_shut(tracks: List<Track>) -> Layer {
  claim result.tracks == tracks and result.is_shut()

  Layer { tracks, zippers: seams_of(tracks).map(seam => Zipper(seam)) }
}

// Follows a change to the card. A sheet whose zippers have changed is laid again, with them shut.
pub fn Pile.refit(edit self, sheets: [List<Track>]) {
  spec before = old @layers
  claim @is_of(sheets) and @lifted == min(old @lifted, max(sheets.size - 1, 0))
  claim every i, layer in @layers {
    if i < before.size and before[i].tracks == sheets[i] {
      identical(layer, before[i])
    } else {
      layer.is_shut()
    }
  }

  @layers = List.filled_by(sheets.size, i => {
    if @layers.get(i) is some(layer) and layer.tracks == sheets[i] {
      layer
    } else {
      laid_shut(sheets[i])
    }
  })

  @lifted = min(@lifted, max(@layers.size - 1, 0))
}

// Takes off this many sheets for the maker, but never the last.
pub fn Pile.lift(edit self, count: Int) {
  claim if @holder == :maker and 0 <= count < @layers.size { @lifted == count }
  claim identical(@layers, old @layers)

  if @holder == :maker { @lifted = count.clamp(0, max(@layers.size - 1, 0)) }
}

pub fn Pile.put_back(edit self) {
  claim @is_as_sent()

  @lifted = 0
  for edit layer in @layers { layer.shut() }
}

// Nobody gets the card half open, the way that its last holder left it.
pub fn Pile.hand_to(edit self, holder: Holder) {
  claim @holder == holder and @is_as_sent()

  @put_back()
  @holder = holder
}

pub fn Pile.has(self, slider: Slider) -> Bool {
  0 <= slider.sheet < @layers.size and 0 <= slider.zipper < @layers[slider.sheet].zippers.size
}

pub fn Pile.zipper(self, slider: Slider) -> read Zipper {
  require @has(slider)

  @layers[slider.sheet].zippers[slider.zipper]
}

// Every slider on the sheets that are on the table, from the top down.
pub fn Pile.sliders(self) -> List<Slider> {
  var sliders = List<Slider>()
  for sheet in @lifted..@layers.size {
    for zipper in 0..@layers[sheet].zippers.size { sliders.push(Slider { sheet, zipper }) }
  }

  sliders
}

// A point of a sheet is uncovered if every sheet that lies over it is open at that point.
pub spec fn Pile.is_uncovered(self, sheet: Int, at: Point) -> Bool {
  @lifted <= sheet < @layers.size and every above in @lifted..sheet {
    any zipper in @layers[above].zippers { zipper.shows(at) }
  }
}

pub fn Pile.cover_of(self, sheet: Int) -> Cover {
  require @lifted <= sheet < @layers.size
  claim every at: Point { result.shows(at) == @is_uncovered(sheet, at) }

  Cover { sheets: @layers[@lifted..sheet].map(layer => layer.zippers.map(Zipper.opening)) }
}

pub fn Pile.can_pull(self, slider: Slider) -> Bool {
  claim result == (@has(slider) and @is_uncovered(slider.sheet, @zipper(slider).slider().at))

  @has(slider)
    and slider.sheet >= @lifted
    and @cover_of(slider.sheet).shows(@zipper(slider).slider().at)
}

// The sheets that can be seen, from the top. There's no need to draw what's under a shut one.
pub fn Pile.sheets_in_view(self) -> List<Int> {
  // None is skipped, and none that shows anywhere is left out.
  claim every i, sheet in result { sheet == @lifted + i and sheet < @layers.size }
  claim every sheet in @lifted + result.size..@layers.size {
    every at: Point { not @is_uncovered(sheet, at) }
  }

  var sheets = List<Int>()
  for sheet in @lifted..@layers.size {
    sheets.push(sheet)
    if @layers[sheet].is_shut() { break }
  }

  sheets
}

// The sheet that someone sees at this point.
pub fn Pile.sheet_at(self, at: Point) -> Int {
  claim if not @layers.is_empty() {
    @is_uncovered(result, at) and not @is_uncovered(result + 1, at)
  }

  var sheet: Int = @lifted
  while sheet + 1 < @layers.size and @layers[sheet].zippers.any(zipper => zipper.shows(at)) {
    sheet += 1
  }

  sheet
}

// Pulls a slider toward a tooth, and returns the tooth that it gets to. It stops early rather than
// go under the cloth above.
pub fn Pile.pull(edit self, slider: Slider, goal: Int) -> Int {
  require @has(slider), 0 <= goal < @zipper(slider).seam.size
  spec before = old self
  spec seam = before.zipper(slider).seam
  spec from = before.zipper(slider).parted
  claim @has(slider) and @zipper(slider).parted == result
  claim min(from, goal) <= result <= max(from, goal)

  // A slider moves only if it's uncovered at the start, at the end and all the way between.
  claim if result != from {
    every tooth in min(from, result)..=max(from, result) {
      before.is_uncovered(slider.sheet, seam[tooth].at)
    }
  }

  // An uncovered slider does move, until it's at the goal or the next tooth is covered.
  claim if result != goal and before.is_uncovered(slider.sheet, seam[from].at) {
    not before.is_uncovered(
      slider.sheet,
      seam[if goal > from { result + 1 } else { result - 1 }].at,
    )
  }

  // Nobody gets at a lower zipper through a sheet that's still shut.
  claim every above in before.lifted..slider.sheet {
    if before.layers[above].zippers.all(zipper => zipper.parted == 0) { result == from }
  }

  // No other zipper is touched.
  claim every i, layer in @layers { i == slider.sheet or identical(layer, before.layers[i]) }
  claim every other: Slider {
    if before.has(other) and other != slider {
      @has(other) and identical(@zipper(other), before.zipper(other))
    }
  }

  tooth = @furthest(slider, goal)
  @layers[slider.sheet].zippers[slider.zipper].slide_to(tooth)
  tooth
}

// The tooth that a pull toward `goal` would get to.
pub fn Pile.furthest(self, slider: Slider, goal: Int) -> Int {
  zipper = @zipper(slider)
  if not @can_pull(slider) { return zipper.parted }
  cover = @cover_of(slider.sheet)
  var tooth = zipper.parted
  while tooth != goal {
    next = if goal > tooth { tooth + 1 } else { tooth - 1 }
    if not cover.shows(zipper.seam[next].at) { break }
    tooth = next
  }

  tooth
}

// Lays a sheet again as it was sewn, so that it's flat for the maker to draw on.
pub fn Pile.flatten(edit self, sheet: Int) {
  claim if @holder == :maker { @layers[sheet].is_shut() } else { identical(self, old self) }
  claim every i, layer in @layers { i == sheet or identical(layer, (old @layers)[i]) }

  if @holder == :maker { @layers[sheet].shut() }
}

pub fn Pile.is_at_rest(self) -> Bool { @layers.all(Layer.is_at_rest) }

pub fn Pile.sway(edit self, seconds: F64) {
  for edit layer in @layers {
    for edit zipper in layer.zippers {
      if not zipper.is_at_rest() { zipper.sway(seconds) }
    }
  }
}

pub spec fn Layer.is_settled(self) -> Bool {
  every zipper in @zippers { zipper.is_settled() }
}

pub fn Pile.settle(edit self) {
  claim every i, layer in @layers {
    layer.is_settled() and if (old @layers)[i].is_settled() { identical(layer, (old @layers)[i]) }
  }

  for edit layer in @layers {
    for edit zipper in layer.zippers { zipper.settle() }
  }
}

// Stills the cloth that lies over a sheet, and lets the rest swing on.
pub fn Pile.settle_above(edit self, sheet: Int) {
  claim every above in 0..sheet { @layers[above].is_settled() }

  for above in 0..sheet {
    for edit zipper in @layers[above].zippers { zipper.settle() }
  }
}
