// A shower of patches, for the moment when a friend finds the surprise.
import ../rules/card { Mark }
import ../rules/geometry { Spot }
import ../rules/supplies { Patch, Thread }
import ./artwork { FlatMark }

const shapes: List<Patch> = [:heart, :star, :flower, :sparkle]
const colors: List<Thread> = [:gold, :cherry, :rose, :sky, :tangerine, :cream, :violet]

pub view Confetti() {
  <div class="confetti" aria-hidden="true">
    // Multiplying by a few primes scatters the pieces well enough.
    for i in 0..36 {
      <svg
        viewBox="0 0 64 64"
        style.left="{i * 37 % 97}%"
        style.animation-delay="{i * 53 % 29 * 40}ms"
        style.animation-duration="{2200 + i * 17 % 13 * 110}ms"
      >
        <FlatMark
          mark={Mark {
            shape: :patch(shapes[i % shapes.size], Spot { x: 32, y: 32 }),
            thread: colors[i % colors.size],
            gauge: :small,
          }}
        />
      </svg>
    }
  </div>
}
