// "Open it for me", which runs a card's sliders open one at a time.
import ./pile { Pile, Slider }

// These are in milliseconds. The shorter wait lets the page notice what a slider has uncovered.
const sheet_wait = 1000
const slider_wait = 250

// `wait` is how long it is until a slider moves again.
pub type Opener { pub readonly is_running: Bool = false, wait: Int = 0 }
  claim 0 <= @wait <= 1000

  // A run that has ended stays ended.
  claim every method except [start] {
    if @is_running { old @is_running }
  }

pub fn Opener.new() -> Opener { Opener {} }

// Whether a slider is short of its end, and both it and its next tooth are uncovered.
spec fn can_open(pile: Pile, slider: Slider) -> Bool {
  if not pile.has(slider) { return false }
  (seam, parted) = (pile.zipper(slider).seam, pile.zipper(slider).parted)
  parted + 1 < seam.size
    and pile.is_uncovered(slider.sheet, seam[parted].at)
    and pile.is_uncovered(slider.sheet, seam[parted + 1].at)
}

spec fn is_before(a: Slider, b: Slider) -> Bool {
  a.sheet < b.sheet or (a.sheet == b.sheet and a.zipper < b.zipper)
}

// Whether this is the first slider that can open, or none if none can.
spec fn is_first(pile: Pile, found: Slider?) -> Bool {
  match found {
    some(first) => can_open(pile, first) and every other: Slider {
      if is_before(other, first) { not can_open(pile, other) }
    }
    none => every slider: Slider { not can_open(pile, slider) }
  }
}

// The first slider that could open further. This goes by how the cloth will hang, so that the
// answer doesn't change while it swings.
pub fn next_to_open(pile: Pile) -> Slider? {
  claim is_first(stilled(pile), result)

  first_free(stilled(pile))
}

fn stilled(take pile: Pile) -> Pile {
  pile.settle()
  pile
}

fn first_free(pile: Pile) -> Slider? {
  claim is_first(pile, result)

  for sheet in pile.lifted..pile.layers.size {
    cover = pile.cover_of(sheet)
    for i, zipper in pile.layers[sheet].zippers {
      if zipper.parted < zipper.last()
          and cover.shows(zipper.seam[zipper.parted].at)
          and cover.shows(zipper.seam[zipper.parted + 1].at) {
        return Slider { sheet, zipper: i }
      }
    }
  }

  none
}

// If the cloth over the first slider is still swinging, that has only just been opened.
pub fn Opener.start(edit self, pile: Pile) {
  claim @is_running == (next_to_open(pile) is not none)

  first = next_to_open(pile) else return @stop()
  @is_running = true
  @wait = if pile.layers[..first.sheet].all(layer => layer.is_at_rest()) { 0 } else { sheet_wait }
}

pub fn Opener.stop(edit self) {
  claim not @is_running

  @is_running = false
}

spec fn teeth_left(pile: Pile) -> Int {
  claim result >= 0

  pile.layers.sum(layer => layer.zippers.sum(zipper => zipper.seam.size - 1 - zipper.parted))
}

// A run can't last more frames than this, since no tooth has more than one wait before it.
spec fn Opener.frames_left(self, pile: Pile) -> Int {
  claim result >= 0

  @wait + 1001 * teeth_left(pile)
}

// Plays one frame, in which a slider may go this many teeth. Returns how many it did go.
pub fn Opener.step(edit self, edit pile: Pile, milliseconds: Int, teeth: Int) -> Int {
  require milliseconds > 0, teeth > 0
  spec before = old pile
  spec turn = next_to_open(before)

  // It never closes a zipper, even a little.
  claim every slider: Slider {
    if before.has(slider) {
      pile.has(slider) and pile.zipper(slider).parted >= before.zipper(slider).parted
    }
  }

  // Only the slider whose turn it is moves, and no faster than it may.
  claim 0 <= result <= teeth
  claim every slider: Slider {
    if before.has(slider) {
      pile.zipper(slider).parted - before.zipper(slider).parted
        == if turn == slider { result } else { 0 }
    }
  }

  // Nothing moves once a run has ended, or during a wait, and there's one before each new sheet.
  claim if not old @is_running or old @wait > 0 { identical(pile, before) }
  claim if old @is_running and old @wait > milliseconds { @wait == old @wait - milliseconds }
  claim if result > 0 and next_to_open(pile) is some(next) and turn?.sheet != next.sheet {
    @wait == 1000
  }

  // It ends by itself, but not while there's anything left to open.
  claim if @is_running { @frames_left(pile) < (old self).frames_left(before) }
  claim if old @is_running and not @is_running { next_to_open(pile) is none }

  if not @is_running { return 0 }
  if @wait > 0 {
    @wait = max(@wait - milliseconds, 0)
    return 0
  }

  slider = next_to_open(pile) else {
    @stop()
    return 0
  }

  // A slow screen may not have finished the swing during the wait.
  pile.settle_above(slider.sheet)
  prove every above in 0..slider.sheet {
    identical(pile.layers[above], stilled(before).layers[above])
  }

  // The slider was chosen under just this cloth, so it goes at least one tooth.
  prove can_open(pile, slider)
  prove teeth_left(pile) == teeth_left(before)
  from = pile.zipper(slider).parted
  reached = pile.pull(slider, from + min(teeth, pile.zipper(slider).last() - from))
  prove teeth_left(pile) < teeth_left(before)
  match next_to_open(pile) {
    none => @stop()
    some(next) if next.sheet != slider.sheet => @wait = sheet_wait
    some(next) if next != slider => @wait = slider_wait
    some(_) => {}
  }

  reached - from
}
