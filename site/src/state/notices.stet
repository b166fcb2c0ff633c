// Short messages about what has just happened.
import widgets/toasts

const reading_time = 4s

// Someone who tugs at a stuck slider again and again is told just once.
pub action say(message: Text) {
  skip if running for message

  toasts.show(message, duration: reading_time)
  await sleep(reading_time)
}
