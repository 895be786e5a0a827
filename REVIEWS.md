# Reviews

## 2027-01-08, of commit 68a9577

I played the built page in headless Chromium, with mouse, touch and key events, and counted the horns that it started. I didn't listen to it, or use a real phone.

### Bugs, worst first

**1. One press near the edge of a black key that nobody can play sets off a run of honks of another note.**

- **Input:** At 1366 by 700, choose the suburbs and click "New jam", so that no car has a C♯. Press L. While the traffic is moving, hold the mouse down for a second on the C♯4 key, 1 to 3 pixels inside its right edge. Don't move the mouse.
- **Right answer:** Nobody honks, as happens in the middle of that key. SPEC.md says "Each key press goes to at most one car", with that note or its octave.
- **What it did:** It started 8 to 12 horns, in each of six tries, and a press of 0.3 seconds started 4. They play the D next to it.
- **With the pedal armed,** that one press was recorded as 24 notes, C♯4 and D4 by turns, and saved as the loop. The pedal then said "Lacks C♯4 ×9 and D4 ×5." In the middle of the key it records one note.
- **On a red light,** it takes a pointer that trembles up and down by a pixel. A mouse then started up to 15 horns in about a second, and a finger at 844 by 390 up to 21. One pixel inside the left edge, they play the C.
- It didn't happen 4 pixels from the edge, on a key whose note was present, with a finger that was perfectly still, or with reduced motion on.

**2. A key that's let go while a list is open goes on honking.**

- **Input:** Press P to arm the pedal. Hold Q, and click "New cars come from" or the songbook's tune to open its list. Let go of Q, half a second after pressing it. Close the list with Escape, and press P four seconds later.
- **Right answer:** The honk ends when the key is let go, and the loop has a note of half a second. That's what happens if you open "How it works" instead.
- **What it did:** The car honked for the full 4 seconds, and the loop was saved with a note of 4 seconds. The C4 key was still drawn as held down after the list had closed and the honk had ended.

### For the owner to decide

I saw each of these. None breaks a rule in README.md.

- **A stray recording replaces the saved loop for good.** Press Shift+P, play one note, and leave it for 20 seconds. That note is now the loop, and nothing brings the old one back.
- **A second click on "New jam" throws away the cars that you called.** Three calls for C♯4 gave three cars after one click, and none after two, with no calls left. The button asks for no confirmation, so a double click does this.
- **The caption can contradict the strip.** Press a missing C♯4, call one, and click "New jam". Five seconds later the strip counted the car, and the caption still said "Nobody here has C♯4 or C♯3. Call one on the strip…".
- **A booked band of 30 isn't always whole.** With five cars each of C3 to F3, it was short in 40 of 100 new jams. Once it had all come, it was short again after 5 of the next 25 greens.
- **In a small, squarish window, the line of calls can be out of sight.** With a long forecast and 12 calls, their box has to be scrolled at 500 by 400, 544 by 400 and 600 by 400. It all fitted at the phones' sizes that I tried.

### What else I tried, and found right

- 20,000 frames of random play, 7 to 100 ms long, with about 2,900 presses, 98 greens, 26 new jams and 350 called cars, among tunes, loops and bookings. The nearest rested car answered, the strip matched the picture, calls came in order, and a green took only marked cars that weren't honking.
- "New jam" during honks of 60 lengths. It waited for each.
- Each tune, booked into a new jam. Every note was spot on, and the band was whole after each of eight greens.
- Eight damaged saves, a browser that refuses storage, and leaving the page and coming back.
- About twenty window sizes from 320 to 2560 pixels wide, with 12 calls waiting. At the fourteen where I measured it, no key or cell moved, nothing scrolled sideways, and the pigeon landed where I clicked.

## 2027-01-08, a second review, of commit 7ba5065

The code is the same as above, so those two bugs still stand. I looked where that review didn't: several fingers at once, the focus, long sessions and the largest inputs. I played the built page in headless Chromium, and didn't listen to it or use a real phone.

### Bugs, worst first

**3. On a touch screen, the buttons do nothing while a finger is on a key. That can spoil a recording, or lose the saved loop.**

- **Input:** On a touch screen of 1180 by 820, with a saved loop, tap "Record a new loop". Hold D4 with one finger, tap "Cancel" with another, and lift both. Wait 20 seconds.
- **Right answer:** The old loop is back, stopped. README.md says "Until then 'Cancel' brings the old loop back, stopped." The strip and the street both take a second finger.
- **What it did:** It ignored the tap and went on recording. At 20 seconds it saved the one D4 over my loop of four notes, and began to play it.
- **"Loop it"** is ignored too, if it's tapped while the riff's last note is held. A riff of about 2 seconds became a loop of 20.
- **On a phone that's held sideways,** at 844 by 390, I held C4 and tapped "Change the lights" just above the keys. The lights stayed red in 10 tries of 10, and changed when I tapped it alone.
- "Cancel the calls", "Record a loop", "Stop the loop", "Listen", "New jam", the timer's switch and "Book the band" did the same. It's enough that the two touches overlap by about 0.05 seconds, in either order.

**4. Two touches that overlap on one cell of the strip call nobody.** This one is small.

- **Input:** On that screen, with no calls waiting, put one finger on the C♯4 cell and then a second, as when drumming on it. Lift the first, and then the second.
- **Right answer:** C♯4 is called, at least once. README.md says "A cell calls as the finger or the button lifts". The same touches on two different cells call both.
- **What it did:** It made no call, and gave no reason.

### For the owner to decide

I saw each of these. None breaks a rule in README.md.

- **One click on "New jam" can use up your calls on the old jam.** In the suburbs, call three C♯4s, hold Q, click "New jam", press L, and let go 2 seconds later. The called cars join the old jam while the new one waits, and are thrown away with it. Three tries of four ended with no C♯4 and no calls. With a tune playing, a wait of 0.2 seconds was enough to lose one or two.
- **A slip of the finger can change the district or the tune.** A list keeps the focus once you've chosen from it. Choose the jazz club, play Z, S and X, and hit the A beside them: the district is now "All over town". After choosing a tune, the O beside P changes it to "Ode to Joy".
- **On an upright phone, the pedal and the keys hardly show together.** At 390 by 800, when the pedal's button is just in sight, the street covers all but the bottom 22 pixels of the upper octave. So closing a loop takes a scroll, and that time goes into the loop. A swipe that starts on the street also moves the pigeon.
- **The first touch of a key is silent while it's held.** The car honks in the picture, but the browser only unlocks the sound as the finger lifts. Nothing on the page says so.
- **In a laptop's short window, the white keys' letters are out of sight.** At 1280 by 585, the bottom 54 pixels of the keys are cut off. They only all show in the last 30 pixels of the page's scroll.
- **The keys are labeled for a QWERTY keyboard.** On a German one, pressing Z plays A4, and not the C3 that's marked "Z".
- **With the browser's larger fonts, the caption can cover a bubble or a note.** At 910 by 700, it covered 6 pixels of a bubble with a font of 20 pixels. With one of 24, it covered 17, and 8 of a car's note. With the usual font it covered nothing, at ten sizes.

### What else I tried, and found right

- 126 random loops that said "Everyone's here.", each booked into a new jam and played for 13 seconds in frames of 1 to 50 ms. All 7,186 notes were spot on.
- 48 greens, with honks, in jams that calls had filled with C3s, B4s or both. No cars overlapped or stopped in the crossing, the strip's total matched the picture, and no green took over 6.1 seconds.
- A loop of 795 notes, from 20 seconds of sliding the mouse. It played at over 50 frames a second, was refused a booking, and survived a reload.
- Seven minutes of a loop with the timer on, which made 1,900 horns. The page didn't slow down, and every horn's audio nodes were freed.
- Double clicks and a held Enter on the pedal's buttons, a pen, two mouse buttons at once, and dragging off a cell or off the street.
