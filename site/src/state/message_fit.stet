// The message of the card on the desk, fitted to where a friend will see it.
import ../art/obstacles { room_among }
import ../art/writing { Writing, written }
import ./desk

// These are separate so that typing doesn't work out the room again, nor a new color the lines.
live wording = desk.card.message?.text
live bottom_marks = desk.card.bottom_sheet().marks
live room = room_among(@bottom_marks, desk.outlook.opened)
pub live writing: Writing? = @wording.map(text => written(text, @room))
pub live is_overflowing = @writing is some(writing) and not writing.fits
