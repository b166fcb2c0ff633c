# Reviews

## 2027-01-09, of 4a5b3ec

Three bugs, none in how a run moves the sliders. Places are in the card's units. "The earlier build"
is 7fad0d7, from before the new punctuation.

### What was tried

I drove the built page in Chromium, with a mouse, a finger and keys.

- Runs on the sample, ended by Stop, "Zip it up", Home, and a visit to another site and back. Runs on
  30 random cards, some already part open, watched on every frame. No slider went back, no two moved
  at once, and each run ended. The message was found unless the maker had been told "No way in".
- 34 odd messages, such as 300 emoji, 298 line breaks, invisible characters and markup. None broke the
  page, and each that wasn't blank appeared under the card as typed.
- Cards made in the earlier build, and opened in both.
- Two tabs, full storage (the maker is told), Undo after New, and damaged links (refused).
- Windows from 320 wide, and a sheet of 300 long yarns, whose one zipper ran in 8 seconds.

I didn't listen to the sound, or try another browser.

### Bugs, worst first

**1. Words on a card that was already sent lose their first and last letters.**

- Input: in the earlier build, sew a zipper from (150,360) to (810,360) on a blank card. Put
  `Love you… always` on sheet 2 at (480,380) with Words, at the medium size. There's no warning. Open
  its link in today's build, and open the zipper. The link ends:

      #v2.c8b0dc57.ghYsl_DgogTYXRmHw95f4QChAgEXD12D9GFwZ12Igout-LIYlhloAVheAAAAAAAAAAAAAAAAAAAAAAAAAAAAAAAAAAAAAAAAAAAAAAAAAAAAAAAAAAAAAAAAAAAAAAAAAAAAAAAAAAAAAAAAAAAAAAAAAAAAAAAAAAAAAAAAAAAAAAAAAAAAAADARAjAGJJgAWDAD8KhA-VEqaFzxMI99lJMb3ZlIHlvdeKApiBhbHdheXOCi634shngARl8AcDZ4sBECA

- Right: the whole phrase can be read, as it could when it was sent. TICKET.md says that every card
  already sent "still opens, with the same text".
- Seen: `OVE YOU… ALWAY`, with the rest under the cloth and the slider, and "You found it!". Words
  aren't shown under the card, so the friend can't see the missing letters anywhere.
  `Happy 60th — Tom` reads `APPY 60TH — TO`, and `Meet me 14/2 at 8` loses its 8.

**2. In a Hebrew message, numbers that follow each other are in the wrong order on the cloth.**

- Input: sew a zipper from (100,360) to (860,360) on a blank card, and write this ("See you at
  10 – 12"):

      נתראה בשעה 10 – 12

- Right: the 10 is to the right of the 12, so that it's read first. README.md says that such a
  paragraph runs from the right. The text under the card has it so, and so did the earlier build's
  cloth. README.md's exception is for a phrase that's only partly embroidered, and this one is wholly.
- Seen: the 12 is on the right, so the cloth reads "12 – 10", with no warning. Cards that were already
  sent have changed in this way. A plain hyphen, or `1 2 3` after a Hebrew word, is reversed too.

**3. In a small window, the friend's buttons are off the side of the screen.**

- Input: open the sample's link in a window that's at most 600 wide and at most 480 high, such as
  568 by 320 (a small phone on its side), 600 by 360 or 360 by 480.
- Right: every button is in view with no sideways scrolling, as it is at 601 by 360 and 360 by 481.
  The ticket names only two other sizes, but the button is there for friends on phones.
- Seen: the page is 123 pixels too wide. Only the left 37 pixels of each button show, so "Open it for
  me" has no words and "Zip it up" is blank. The earlier build's buttons were off the screen too.

### For the owner to decide

I saw each of these. They follow from a gap that's known, or from a rule as it's written.

- **Words can be half covered with no warning.** With the zipper of bug 2, put `LOVE` on sheet 2 at
  (480,236), at the large size. The top half of the L and the E is under the cloth, and neither the
  list nor Send says so. Should they?
- **"You found it!" can come with almost none of the Words in view.** Under a zipper from (400,360) to
  (560,360), `Happy 60th birthday, Nan` at (480,365) shows as `BI` and part of an R. The maker is
  warned. Should Words appear under the card, as a message does?
- **A sent message that only just fitted may not fit now.** Under a zipper from (280,360) to
  (680,360), the first 80 characters of `🎂 Mum… wow… ` repeated fitted in the earlier build. Now
  parts are under the cloth. It's still whole under the card.
- **Short words are split with no warning.** Under a zipper from (330,360) to (630,360),
  `Dear Nan; you’re the “best cook” in town… love Tom` has the lines `YOU’RE THE “BES`,
  `T COOK” IN TO` and `WN… LOVE`. Should the maker be told?
- **A double click on "Open it for me" starts a run and stops it,** which left the sample 11% open. The
  friends that it's for may well press twice.
- **New and then a reload loses the maker's card for good.** New doesn't ask first, and a link that
  was sent can't be edited.
- **A run's speed depends on the screen.** At 360 frames a second, in a page test, the sample opened in
  under the 3 seconds that the ticket gives as the least.

## 2027-01-09, of 8450c8f

Two more bugs, both in how input is read. The code is the same as in the review above, so its three
bugs are still open, and these are numbered after them.

### What was tried

I drove the built page in Chromium, mostly on the maker's screen. Fingers and the input method were
emulated, so neither bug has been seen on a real phone or with a real keyboard for Chinese.

- 16 shapes of zipper, such as a heart, a spiral, a figure of eight and a stroke that doubles back,
  each with a message. Each opened, and showed all of it.
- 1,100 random actions on 10 cards, with Ctrl+Z in the middle of strokes and of reordering. Nothing
  threw an error. Undo led back to the first card, and Redo and a reload to the last.
- A link and a save from each of three older builds (355e737, d537f92 and 24db416). All opened.
- A killed browser, and an old page brought back by Back after later edits, neither of which lost
  work. With storage blocked, the page works and the maker is told.
- The three rules in SPEC.md: teeth alternate and return to their places, sharp corners are rounded,
  and a covered slider ignores a key, a tap and a drag, even if it's covered while it's held.
- Taps, pinching, input methods, Ctrl+Z on a Russian keyboard, dark mode, forced colors, and the
  maker's screen in seven windows from 320 wide.
- A card with all 48 zippers, whose run opened them in 54 seconds. Typing stayed quick in a message of
  nearly 300 characters.

I counted the sound's clicks, on and off, but didn't listen to it, or try another browser.

### Bugs, worst first

**4. On a phone, a tap on a slider fails if the finger slips by 4 pixels.**

- Input: open the sample's link on a touch screen of 360 by 740. Touch the first slider, move the
  finger 4 pixels down, and lift it, all in a tenth of a second.
- Right: the zipper runs open. README.md says "tap it to run it to the end". Chromium itself counts
  this touch as a tap, even with a slip of 8 pixels, and so does the page with a mouse at 1280 by 860.
- Seen: the slider stays at 0%, with no notice. If the slip is along the zipper, it opens by 1 or 2%
  and stops. An open zipper isn't shut by such a tap either. A slip of 3 pixels works, which is about
  half a millimeter. It's the same at 390 by 844 and 740 by 360. On the maker's screen, a tap on bare
  cloth that slips by 5 pixels sews a zipper.

**5. Chinese that's refused as too long leaves Latin letters in the message.**

- Input: sew a zipper from (100,360) to (860,360) on a blank card, and write a message of 297
  characters, such as `好` repeated. With a pinyin input method, type `shengrikuaile` and choose
  `生日快乐`, which would make 301.
- Right: the message is as it was. README.md says that typing past 300 "is refused with a notice".
- Seen: the message ends `好好好she`, in the box and under the friend's card. If there are 290
  characters to begin with, the same word is rightly taken, but three notices refuse it first, saying
  that it "would make" 301, 302 and 303. The true count is 294.

### For the owner to decide

- **The colors that a maker starts with can make a message hard to read.** On a blank card, sew a
  zipper in each of sheets 1, 2 and 3, and write a message. It's in rose on the red gingham that was
  put under them, and at 360 wide it can barely be made out. It's still plain under the card.
- **Words in ordinary type don't part with the cloth.** Sew a zipper from (480,70) to (480,650), and put
  `Happy birthday Mum ♥` on the same sheet at (470,250). Once it's open, the whole phrase has gone
  with the left lip, and `day Mu` has vanished into the gap. Without the ♥, each half goes with its
  own lip. README.md says only that such a phrase "doesn't bend".
- **Removing a sheet can give the surprise away, and Send doesn't warn.** Sew one zipper on a blank
  card, write a message, and press Remove, which takes the bottom sheet. The message moves to the
  front, and the friend gets "You found it!" with the zipper shut.
- **A maker who writes first sews the zipper in the wrong sheet.** On a blank card, write a message,
  take up Zipper and draw. The top sheet is still lifted off, so the zipper goes in sheet 2 and there's
  "No way in". The maker is told. Should putting Message down put the sheets back?
- **With forced colors, as in Windows' high contrast, the ten threads are blank circles.** Only their
  tooltips tell them apart.
