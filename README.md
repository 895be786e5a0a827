# Traffic Jam Horn Section

This web page is for playing tunes on a traffic jam. Every car has one horn note, and each key that you press goes to a driver who has it, so a melody hops around the street in stereo. When the lights change, cars come and go, and your notes change with them. The page synthesizes all of its sound.

## Run it, and play a first tune

You need Stet, and Node 22.15 or later. Run this, and open http://127.0.0.1:8080.

    stet run --watch

1. Turn off "Change them on a timer", so that the cars stay put.
2. In the songbook, choose "When the Saints" and turn on "Book the band".
3. Click "New jam". The songbook says "Everyone's here."
4. Press Q, E, R and T. Four cars honk C4, E4, F4 and G4, which is how the tune begins.
5. Give the drivers a few seconds' rest, and click "Listen". The jam plays the whole tune, and the songbook says "62 spot on, 0 an octave off, 0 lost in traffic."

These are all the controls.

- You play two octaves by mouse or touch, or with the rows from Z to M and from Q to U. The black keys are on the rows above those.
- The pigeon is your ears, so try headphones. Click the street to move it, and then use the arrow keys if you like.
- L changes the lights, and so does their timer. New cars come from the district that you choose, so the jam drifts into its scale. "New jam" replaces them all at once.
- The strip above the keys counts the cars that have each note. To call another, click that note's cell, or press Shift with its key.
- The songbook has the jam attempt a tune, or teaches it to you a key at a time.
- P is the loop pedal. It records a riff, which is then played each time round by whoever is in the jam.
- "Book the band" has the new cars bring the notes that a tune or a loop lacks.

## What's proved, in brief

It's proved that a key press goes to at most one car, the nearest rested one with that note or else its octave. It's proved that a car never leaves in the middle of a honk, and that the strip's counts match the cars in the jam. So are the main rules of the forecast, the calls, the booking, a new jam, the loop and the speech bubbles.

The proofs are about the game, and not about the page around it. It's only tested that the controls do what they say and nothing else, and that the page draws what the game works out. The sound, the layouts and the way that cars drive are only tested too.

    stet prove             # proves the claims
    stet test --scripts    # runs the tests, and plays and listens to the built page in Chromium

## The rules

**A rule in bold is proved,** by the claims that are named beside it. Every other rule is only tested, as is each gap that's named at the end of a section.

### Cars and honks

- **A press starts the nearest rested car with its note honking, or else the nearest with its octave, and changes no other car. It goes unanswered only if there's no such car** (`Jam.press`).
- Distance is measured from the pigeon. **It's a straight line to the car's middle, or to the picture's edge if the middle is beyond that. A tie goes to the car that came first** (casting.stet, `Car.spot`).
- **A press starts one horn if a car takes it, and otherwise none. Nothing else starts a horn** (`game.press`, app.stet). The horn has its car's pitch and tone, and stops with its honk. Its side and loudness, as the pigeon hears them, are fixed as it starts.
- **A honk lasts 4 seconds if its key is held. Only the key or finger that began it can cut it short, and never to under 0.13 seconds. Its driver is rested after a further 0.35 seconds plus half the honk's length, and no sooner** (driver.stet).
- **The same time passes for every driver, and new ones arrive rested** (`Jam.advance`).
- **Nothing moves or removes a honking car, and only time or letting go changes its honk. A car keeps its note, kind and lane, and is never swapped for another** (`Jam`).
- Hiding the page stops its horns, and they don't sound again when it returns.

It's only tested that the frames keep time, that the page tells one key or finger from another, and that it never goes around the claims by swapping the whole `Jam`.

### The lights and the strip

- A car counts, and can answer, while any of it is in the picture. Cars never collide or overtake.
- **The strip has each note's number of cars, and how many of those are marked to leave. Its counts add up to all the cars** (`take_stock`). The counts, the forecast and what's lacking are always those of the cars in the picture.
- **The roads take turns. On a red light no car moves, and the marked cars are just the two that came first in each lane of the road that goes next. No mark is added or removed until all of those have gone** (`Jam`).
- **Apart from a new jam, only a marked car can leave, on its own road's green. That green doesn't end until it has taken them all** (`Jam`). It also lasts until its new cars have pulled up.
- The strip shows the marked cars in green, and the forecast warns of a note's last. During a green they show the cars that haven't yet gone, and then move straight on to the next green.

It's only tested that the marked cars do drive off, so that a green ends. So are the lights' timer and the notes that a district sends.

### Your hands

- A pointer that stays anywhere on one key is one press of it, even if it slips into a gap or onto the strip and back. Sliding onto another key plays that one, once. Letting go ends the press. A key that nobody answers shakes its label, and doesn't move.
- A tap on any button, switch or cell acts exactly once, as the finger lifts, whatever other fingers are doing. A held note goes on sounding, even under "How it works". A touch isn't a tap if it scrolls, slides onto or off the control, moves over 15 pixels, or lands to stop a scroll.
- Opening a list, opening the browser's menu with the mouse, or leaving the window lets go of every held key, because the page couldn't hear it come up. The honk, the recorded note and the key's look all end then.
- No letter or digit changes a list that's closed, and the notes, L and P work while it has the focus. The arrow keys change it, Space opens it, and an open list takes letters.

### Which cars come

- **A new car takes the oldest call, unless the calls are being kept for a new jam. With no call to take, it gets the booked note that's furthest short of its need, and the lowest on a tie. For this, marked cars count as gone** (`Jam`, `Arrivals.admit`, `Arrivals.fill_lanes`). If nothing is short, the district chooses.
- **Making or canceling a call or a booking leaves every car, mark and light as it was** (`Jam`). Low notes come in longer vehicles, so fewer of them may fit.
- **The page opens with no calls and no booking** (`Jam.new`), so a reload drops both.

It's only tested that cars keep joining, that a green and a new jam give `Arrivals` the right cars and booking and use its picks, and that a booked tune's band is soon all there.

### Calling a car

- Each accepted call brings exactly one car with its note. **A call only goes when that car joins, or when "Cancel the calls" drops all that are waiting** (`Jam`). Once it has come, a called car is like any other.
- **A call is accepted just if fewer than 12 are waiting, and goes last** (`Jam.call`). The strip shows a note's calls as "+2", and a line above it lists them in order. After a refusal, the line says why until there's room again.
- A call isn't a key press, so nobody honks, and neither the pedal nor "Teach me" hears it. A held key calls once, and Shift doesn't disturb a note that's already held. The mouse calls as its button lifts, if it hasn't left the cell.

### What a tune or a loop lacks

- **A press ties up a car for the honk, the driver's rest and 0.15 seconds to spare. For each note, a tune or a loop *needs* the most cars that are tied up at once, however many times a loop goes round** (band.stet). A tune's bass counts, and an octave is no substitute.
- **It *lacks* what it needs beyond the cars present, busy and marked ones included, and that's listed from low to high. The words are "Everyone's here." just if it lacks nothing** (lacks.stet). Waiting calls don't count. The songbook always shows this, and the pedal does while its loop is playing or stopped.
- Those words mean that every note will be spot on, if the lights stay red, the jam isn't replaced, the drivers begin rested, nothing else plays, and no frame takes over 0.05 seconds. **This holds in a model with the real drivers and the real rule for a press, where no press is early or over 0.05 seconds late, and the presses tie up no more cars than the needs say** (rehearsal.stet).

It's only tested that the page follows that model, by making just the presses that were counted, each once and on time. So are the rest of the wording, and that each panel counts its own tune or loop.

### Booking the band

- **One thing is booked at a time. A band of more than 30 cars is refused, and the last booking stands** (`Jam`). The pedal says when its loop is too large.
- Choosing another tune ends a tune's booking, and closing a new loop ends a loop's. Playing, stopping and canceling don't. A booking makes no calls, and shows no "+".
- The pedal's switch does nothing until there's a loop. While a new one is being recorded, it's still the old loop's.

### A new jam

- **"New jam" replaces every car with a rested one if nobody is honking, and otherwise waits. The lights are then red, with Brass Avenue next and 10 seconds on the timer. The district and the booking are kept** (`Jam.renew`). So are the timer's switch, the pigeon, the volume, the songbook and the pedal.
- Until it comes, the caption says that it's waiting, and the old jam plays on. **More clicks add nothing** (`Jam.ask_for_new_jam`).
- A tune or a loop may leave it no gap. So once it has waited 4 seconds, they pause while the last honks end, and then carry on from there. A recording never pauses, and your own keys always play.
- **While it waits, only calling and canceling change the calls. The new jam then has a car for every call, and none is left waiting** (`Jam`, `Jam.renew`). Kept calls still show, and count towards the 12. A called car that came before the click goes with the old jam.
- Its lanes are full and its crossing is clear. Reed Street is filled first, which keeps the first cars that you called out of the first green. Unlike the jam that the page opens with, it needn't have every white key.
- It never changes the loop, or starts a stopped one. **The one function that replaces the cars can't start, replace or save a loop** (`game.try_new_jam`).

It's only tested that a new jam that has to wait does come.

### The loop

- P records a loop of up to 20 seconds. Once there's a loop, P stops it and starts it, and Shift+P records a new one. Shift+P does nothing while the pedal is armed or recording.
- **The pedal loses its loop only by closing a new one, at a press or at 20 seconds** (`Pedal`). Until then "Cancel" brings the old loop back, stopped, and so does P before the first note.
- **The pedal begins stopped, even with a saved loop, and a stopped loop presses no key. Only a press of the pedal starts it, and from its beginning** (`Pedal`). It's still drawn, and the honks that it has begun run their length.
- **Any recording makes a loop that can be saved and read back unchanged** (`Recording.so_far`, `riff.reads_back`). **Only one function writes to storage** (app.stet).
- A reload brings back the last loop that was closed, in any tab, though not the jam. A tab that's already open keeps its own loop. If what was saved is damaged, or is no loop that the pedal could have made, the page starts with none.
- If the browser won't save, the pedal still works, and says that the loop won't survive a reload. A reload then brings back the last loop that it did save, if any.

It's only tested that a loop has the notes that were played and presses them on time, that only P and its button press the pedal, and that the page never swaps the whole `Pedal`.

### Speech bubbles

- **The box that's set aside for a honk's bubble is inside the picture and off the roads. It never moves, and overlaps neither another box nor the square round any car's note. There's always room for the first** (bubbles.stet).
- A bubble takes the nearest free place that's clear of the caption, and lasts as long as its honk. If there's no room as the honk starts, it has only its rings.
- Its tail points to its car, and a thread goes on to it. Threads, and the pigeon's dotted lines, pass under the notes.

It's only tested that bubbles and notes fit their boxes and squares.

### The layouts

- No key or cell moves as the calls, or what's lacking, change. What's lacking has two lines in the songbook and four in the pedal, and a longer list scrolls there. No line of those lists, or of the forecast, breaks between a note and its "×2".
- At 1366 by 700, the street, the strip, the keys and "New jam" show without scrolling. The first three stay put while the controls beside them scroll.
- A landscape window of up to 1000 by 500 counts as a phone that's held sideways. It shows the whole street, the strip without its pips, the line of calls, all 24 keys, "Change the lights" and "Cancel the calls" together. From 544 pixels across, its white keys are at least 36 pixels wide. The title and the other controls are a scroll down, and nothing scrolls sideways. Turning the phone keeps the jam and the loop.

## Limits

- Stet's pages are experimental, and this one has only been tried in Chromium, which simulated the phones and the pen. No test tries a real screen reader, or a touch that stops a scroll.
- In a browser without the `:open` selector, a key can still stick if it's let go under an open list.
- The two lists and the volume don't take a second finger.
- A band of nearly 30 low notes may not all fit in a new jam, whose six marked cars don't count towards it.
- The times above are the game's, which moves a frame at a time, by at most 0.1 seconds. So a honk or a rest can be out by a frame, and below ten frames a second the whole game slows down. By the sound's own clock, a horn lasts from 0.13 to 4.5 seconds, and the shortest can outlast its honk by up to a frame.
- A proof says nothing about code that panics or never finishes, and those of `game.press` also rely on Stet's experimental model of a page. The ranges of a note, a lane's number, a place in the picture and a honk's length are checked at run time wherever they aren't proved.
- The sound is tested on one fixed jam, with no real audio device, and no test can tell whether the horns sound good.

## The code

The page is all in site/src. Start with jam.stet, whose methods are the only way that the page can change a car.

- The rules have no vars or views. They're in jam, casting, traffic, arrivals, tally, driver, car, roads, notes, districts, horn, answer, phrase, tunes, pedal, riff, band, lacks, booking and bubbles. Only the proofs use forecast and rehearsal.
- game holds the state, hands and taps read the player's input, and sound and speaker make the sound.
- app lays out the page and runs its clock. stage draws the street from scenery, vehicle, bodywork, honk and pigeon. The controls are keyboard, strip, signals, songbook, looper, roster and help.
- The loop is saved under the key "loop", and saved/ records its type.

Most tests sit beside their module. They share playing.tests to open and work the page, reading.tests to read it back, speaker.tests to hear it, and car.tests to build a car.

The scripts in test/ drive the built page through page.mjs. hands.mjs tries the keys' edges, the cells and the open lists, taps.mjs compares a finger with the mouse on each control, and lines.mjs finds where the lists' lines break. listen.mjs renders the sound to memory and measures it. It checks the pitch of all eight kinds of car and the tones of five, left and right, distance, each horn's start and end, the volume, that a chord of over 30 horns doesn't clip, and that a saved loop is silent until it's started.

The page uses Stet's look, icons and dialog, and leaves out these parts.

- widgets/shortcuts doesn't suit a note, which needs its key's release and goes by the key's place and not its letter. The notes' handler reads L and P too.
- widgets/floating would keep a bubble in the window, but not clear of the others.
- A toast from widgets/toasts, for a refused call, would cover a phone's keys or its street.
- extra/gestures pans and zooms one picture, and here each finger taps a control of its own.
- The lists' options are plain text, so they don't need the `Select` of widgets/menus.
- A slot would follow other tabs, so the loop uses `Storage`.
