// A run of "Open it for me".
import ../rules/opener { Opener, next_to_open }
import ./desk
import ./gliding
import ./sound

var opener = Opener()

pub live is_running = @opener.is_running
pub live has_more_to_open = next_to_open(desk.pile) is not none

// While a run lasts it has the sliders to itself, and only a friend's screen has one.
tested claim if @is_running { not gliding.is_gliding and desk.pile.holder == :friend }

pub fn start() {
  sound.wake()
  gliding.stop_all()
  @opener.start(desk.pile)
}

pub fn stop() { @opener.stop() }

pub fn advance(milliseconds: Int, teeth: Int) {
  if @is_running { desk.pull_for(edit @opener, milliseconds, teeth) }
}
