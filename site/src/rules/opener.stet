// "Open it for me", which runs a card's sliders open one at a time.
import ./pile { Pile, Slider }

// These are in milliseconds. The shorter wait lets the page notice what a slider has uncovered.
const sheet_wait = 1000
const slider_wait = 250

// `wait` is how long it is until a slider moves again.
pub type Opener { pub readonly is_running: Bool = false, wait: Int = 0 }

pub fn Opener.new() -> Opener { Opener {} }

// The first slider that could open further. This goes by how the cloth will hang, so that the
// answer doesn't change while it swings.
pub fn next_to_open(pile: Pile) -> Slider? {
  var still = pile
  still.settle()
  first_free(still)
}

fn first_free(pile: Pile) -> Slider? {
  for sheet in pile.lifted..pile.layers.size {
    cover = pile.cover_of(sheet)
    for i, zipper in pile.layers[sheet].zippers {
      if zipper.parted < zipper.last()
          and cover.shows(zipper.seam[zipper.parted].at)
          and cover.shows(zipper.seam[zipper.parted + 1].at) {
        return Slider { sheet, zipper: i }
      }
    }
  }

  none
}

// If the cloth over the first slider is still swinging, that has only just been opened.
pub fn Opener.start(edit self, pile: Pile) {
  first = next_to_open(pile) else return @stop()
  @is_running = true
  @wait = if pile.layers[..first.sheet].all(layer => layer.is_at_rest()) { 0 } else { sheet_wait }
}

pub fn Opener.stop(edit self) { @is_running = false }

// Plays one frame, in which a slider may go this many teeth. Returns how many it did go.
pub fn Opener.step(edit self, edit pile: Pile, milliseconds: Int, teeth: Int) -> Int {
  require milliseconds > 0, teeth > 0

  if not @is_running { return 0 }
  if @wait > 0 {
    @wait = max(@wait - milliseconds, 0)
    return 0
  }

  slider = next_to_open(pile) else {
    @stop()
    return 0
  }

  // A slow screen may not have finished the swing during the wait.
  pile.settle_above(slider.sheet)
  from = pile.zipper(slider).parted
  reached = pile.pull(slider, from + min(teeth, pile.zipper(slider).last() - from))
  match next_to_open(pile) {
    none => @stop()
    some(next) if next.sheet != slider.sheet => @wait = sheet_wait
    some(next) if next != slider => @wait = slider_wait
    some(_) => {}
  }

  reached - from
}
