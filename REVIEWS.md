# Reviews

## 2027-01-08, of commit 68a9577

I played the built page in headless Chromium, with mouse, touch and key events, and counted the horns that it started. I didn't listen to it, or use a real phone.

### Bugs, worst first

**1. One press near the edge of a black key that nobody can play sets off a run of honks of another note.**

- **Input:** At 1366 by 700, choose the suburbs and click "New jam", so that no car has a C♯. Press L. While the traffic is moving, hold the mouse down for a second on the C♯4 key, 1 to 3 pixels inside its right edge. Don't move the mouse.
- **Right answer:** Nobody honks, as happens in the middle of that key. SPEC.md says "Each key press goes to at most one car", with that note or its octave.
- **What it did:** It started 8 to 12 horns, in each of six tries, and a press of 0.3 seconds started 4. They play the D next to it.
- **With the pedal armed,** that one press was recorded as 24 notes, C♯4 and D4 by turns, and saved as the loop. The pedal then said "Lacks C♯4 ×9 and D4 ×5." In the middle of the key it records one note.
- **On a red light,** it takes a pointer that trembles up and down by a pixel. A mouse then started up to 15 horns in about a second, and a finger at 844 by 390 up to 21. One pixel inside the left edge, they play the C.
- It didn't happen 4 pixels from the edge, on a key whose note was present, with a finger that was perfectly still, or with reduced motion on.

**2. A key that's let go while a list is open goes on honking.**

- **Input:** Press P to arm the pedal. Hold Q, and click "New cars come from" or the songbook's tune to open its list. Let go of Q, half a second after pressing it. Close the list with Escape, and press P four seconds later.
- **Right answer:** The honk ends when the key is let go, and the loop has a note of half a second. That's what happens if you open "How it works" instead.
- **What it did:** The car honked for the full 4 seconds, and the loop was saved with a note of 4 seconds. The C4 key was still drawn as held down after the list had closed and the honk had ended.

### For the owner to decide

I saw each of these. None breaks a rule in README.md.

- **A stray recording replaces the saved loop for good.** Press Shift+P, play one note, and leave it for 20 seconds. That note is now the loop, and nothing brings the old one back.
- **A second click on "New jam" throws away the cars that you called.** Three calls for C♯4 gave three cars after one click, and none after two, with no calls left. The button asks for no confirmation, so a double click does this.
- **The caption can contradict the strip.** Press a missing C♯4, call one, and click "New jam". Five seconds later the strip counted the car, and the caption still said "Nobody here has C♯4 or C♯3. Call one on the strip…".
- **A booked band of 30 isn't always whole.** With five cars each of C3 to F3, it was short in 40 of 100 new jams. Once it had all come, it was short again after 5 of the next 25 greens.
- **In a small, squarish window, the line of calls can be out of sight.** With a long forecast and 12 calls, their box has to be scrolled at 500 by 400, 544 by 400 and 600 by 400. It all fitted at the phones' sizes that I tried.

### What else I tried, and found right

- 20,000 frames of random play, 7 to 100 ms long, with about 2,900 presses, 98 greens, 26 new jams and 350 called cars, among tunes, loops and bookings. The nearest rested car answered, the strip matched the picture, calls came in order, and a green took only marked cars that weren't honking.
- "New jam" during honks of 60 lengths. It waited for each.
- Each tune, booked into a new jam. Every note was spot on, and the band was whole after each of eight greens.
- Eight damaged saves, a browser that refuses storage, and leaving the page and coming back.
- About twenty window sizes from 320 to 2560 pixels wide, with 12 calls waiting. At the fourteen where I measured it, no key or cell moved, nothing scrolled sideways, and the pigeon landed where I clicked.
