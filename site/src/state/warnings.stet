// What the maker is warned of, in the list of sheets and before sending.
import ./desk
import ./message_fit
import ./surprise

// What would keep a friend from the surprise.
table Trouble   | caption: Str {
  no_way_in     | "No way in"
  overflowing   | "Doesn't fit"
  partly_hidden | "Partly hidden"
  hidden        | "Message hidden"
}

// Only the worst is told.
live trouble: Trouble? = if not desk.outlook.can_be_seen(desk.card.bottom()) {
  :no_way_in
} else if message_fit.is_overflowing {
  :overflowing
} else {
  match surprise.sight {
    :nothing => :hidden
    :part => :partly_hidden
    :whole => none
  }
}

// The list also has a sheet's hidden sliders, which come before a hidden surprise.
pub fn in_list(sheet: Int) -> Text? {
  if not desk.outlook.can_be_seen(sheet) { return Trouble.no_way_in.caption }
  is_bottom = sheet == desk.card.bottom()
  stuck = desk.outlook.stuck_in(sheet)
  if stuck > 0 and not (is_bottom and message_fit.is_overflowing) {
    return "{stuck.with_noun("slider", "sliders")} hidden"
  }

  if is_bottom { @trouble?.caption } else { none }
}

// Send leaves hidden sliders out. If one matters, the friend can't get to all of the surprise.
pub fn before_sending() -> Text? {
  sheets = desk.card.sheets.size
  match try @trouble {
    :no_way_in => "Your friend can't get past sheet {desk.outlook.last_sheet() + 1} yet. It needs a zipper that they can pull."
    :overflowing =>
      "Your message doesn't fit where your friend can see it. Try fewer words, or a longer zipper."
    :partly_hidden =>
      "Your friend can get to sheet {sheets}, but the cloth above hides part of its message."
    :hidden => "Your friend can get to sheet {sheets}, but the cloth above hides its message."
  }
}
