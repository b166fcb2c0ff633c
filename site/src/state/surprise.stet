// What a friend has to find in the card on the desk, and how much of it shows.
import ../art/stand_in { stand_in_of }
import ../rules/outlook { Progress, Surprise }
import ./desk
import ./message_fit

pub live current: Surprise = match message_fit.writing {
  some(writing) => :message(writing.points())
  none => :stand_in(stand_in_of(desk.card))
}

pub live sight = desk.outlook.sight_of(@current.points())

// This measures the pile as it lies now, which is too slow for every frame.
pub fn progress() -> Progress { desk.outlook.progress_to(desk.pile, @current) }
