# Traffic Jam Horn Section

A keyboard made of gridlocked cars. Each car has one horn note, and the creeping traffic keeps changing which notes you have. The page synthesizes all of its sound. It's written in Stet, whose pages are experimental, and has only been tried in Chromium.

    stet run --watch    # serves it at http://127.0.0.1:8080, and needs Node 22.15 or later
    stet test           # with --scripts, it also plays the built page by hand, and listens to it
    stet prove

## Playing it

- **Play** two octaves by mouse or touch, or with the rows from Z to M and from Q to U. The black keys are on the rows above those.
- **Move the pigeon** by clicking the street, and then with the arrow keys if you like. "Nearest" is measured from it, and so is the stereo, so try headphones.
- **Change the lights** with L, or leave them on their timer. The roads take turns, and a green lets the front two cars out of each lane. Choose where the new cars come from, and the jam drifts into that district's scale.
- **New jam** replaces every car, so you needn't wait for the drift.
- **The strip** above the keys counts the cars that have each note, and marks in green those that the next green takes. While those cars are driving off, it shows the ones that haven't yet gone.
- **Call a car** by clicking its note's cell on the strip, or with Shift and its key.
- **The songbook** has the jam attempt a tune, or teaches it to you a key at a time.
- **The loop pedal,** P, records a riff of up to 20 seconds. Each time round, it's played by whoever is in the jam by then. Once there's a loop, P stops it and starts it, and Shift+P records a new one.
- **Book the band** for a tune or a loop, and the new cars bring the notes that it lacks.

### Your hands

- **A pointer that stays on one key, anywhere on it, is one press of that key.** Sliding onto another key plays that one, once. Slipping into a gap or onto the strip and back is still the same press. A key that nobody answers shakes its label, and doesn't move.
- **A tap on any button, switch or cell acts exactly once, as the finger lifts,** whatever other fingers are doing. A held note goes on sounding, even under "How it works". A finger does nothing to a control if it scrolls from it, slides onto or off it, moves over 15 pixels, or lands to stop a scroll. The two lists and the volume don't take a second finger.
- **Opening a list lets go of every held key,** because the page can't hear a key come up while a list is open. The honk, the recorded note and the key's look all end then. So does opening the browser's menu with the mouse, or leaving the window.
- **No letter or digit changes a list that's closed.** The notes, L and P work while it has the focus. The arrow keys still change it, Space opens it, and an open list takes letters.

### Cars and honks

- A honk lasts from 0.13 to 4 seconds. Its driver is rested again after 0.35 seconds, plus half the honk's length.
- A car counts, and can answer, while any of it is in the picture. Of two cars that are equally near, the one that came first answers.
- A honk's side and loudness are fixed as it starts.
- Hiding the page stops its horns, and they don't sound again when it returns.
- **No bubble hides a car's note or another bubble.** A honk's speech bubble takes the nearest free place beside the roads, inside the picture and clear of the caption. Its tail points to its car, and a thread goes on to it, passing under any notes on the way. It stays put while the honk lasts. If there's no room as the honk starts, it has only its rings.
- The pigeon's dotted lines pass under the notes too.

### The loop

- **Nothing on the page loses a loop, except closing a new one,** by a press or at 20 seconds. Until then "Cancel" brings the old loop back, stopped. P also cancels before the first note. Shift+P does nothing while the pedal is armed or recording.
- **A stopped loop presses no key,** though the honks that have begun run their length. It's still drawn, and always starts again from its beginning.
- The last loop that was closed, in any tab, survives a reload. **It comes back stopped, and never starts by itself.** The jam is new. A tab that's already open keeps its own loop.
- If what was saved is damaged, or is no loop that the pedal could have made, the page starts with no loop.
- If the browser won't save, the pedal still works, and says that the loop won't survive a reload. A reload then brings back the last loop that it did save, if any.

### Calling a car

- **Each accepted call brings exactly one car with its note, in the order called,** unless you cancel the calls or reload. Each car that joins takes the oldest call, whatever the district, and is then like any other. The only exception is a car that joins while a new jam is waiting.
- **Calling and booking change only which new cars come.** They never change a car that's here, the lights, or the cars marked to leave. Low notes come in longer vehicles, so fewer may fit, and a green still lasts until its new cars have pulled up.
- A call isn't a key press. Nobody honks, and neither the pedal nor "Teach me" hears it. A held key calls once, and Shift doesn't disturb a note that's already held. A cell calls as the finger or the mouse's button lifts.
- Up to 12 calls wait. The strip shows a note's as "+2", and a line above it lists them in order. A 13th is refused, and the line says why until there's room again. "Cancel the calls" drops all that are waiting.

### What a tune or a loop lacks

- Each press ties up a car for the honk, the driver's rest and 0.15 seconds to spare. For each note, a tune or a loop *needs* the most cars that are tied up at once. A tune's bass counts, a loop runs on into its next times round, and an octave is no substitute.
- It *lacks* what it needs beyond the cars present, whether or not they're busy or marked to leave. Calls that are waiting don't count. The songbook always shows this, and the pedal does while its loop is playing or stopped.
- **"Everyone's here" means that every note will be spot on,** if the lights stay red, the jam isn't replaced, the drivers begin rested, nothing else plays, and no frame takes over 0.05 seconds.

### Booking the band

- While a tune or a loop is booked, each car that joins and takes no call gets the note that's furthest short of its need, and the lowest on a tie. For this, marked cars count as gone already. If nothing is short, the district chooses. A booking makes no calls, and shows no "+".
- One thing is booked at a time. Choosing another tune ends a tune's booking, closing a new loop ends a loop's, and a reload ends either. Playing, stopping and canceling don't.
- A loop that needs more than 30 cars in all can't be booked. The pedal says so, and a tune's booking stands.
- The pedal's switch does nothing until there's a loop. While a new one is being recorded, it's still the old loop's.

### A new jam

- "New jam" fills the lanes with new, rested cars. It begins at a red light, with Brass Avenue next and 10 seconds on the timer. The district, the timer's switch, the booking, the pigeon, the volume, the songbook and the pedal are kept.
- **It waits until nobody is honking,** because a car never leaves in the middle of a honk. The caption says so, the old jam plays on meanwhile, and more clicks add nothing.
- A tune or a loop may leave it no gap. So once it has waited 4 seconds, they pause while the last honks end, and then carry on from there in the new jam. A recording never pauses, and your own keys always play.
- **Every call that's waiting at the click has its car in the new jam, unless you cancel it.** So does any that you make while it waits. Until it comes they still show, count towards the 12 and can be canceled, and a car that joins the old jam gets the booking's note or else the district's. A called car that came before the click goes with the old jam.
- Its cars take the waiting calls first, then the booking's notes, and then the district's. So it needn't have every white key. Reed Street is filled first, which keeps the first cars that you called clear of the first green.
- Its six marked cars count as gone for a booking, so the band is made up from the rest. A band of nearly 30 low notes may not all fit at once.
- **It never changes or loses the loop, and never starts a stopped one.**
- **The strip's counts, the forecast and what's lacking are always those of the cars in the picture.**

### The layouts

No key or cell moves as the calls, or what's lacking, change. At 1366 by 700, the street, the strip and the keys show together, and stay put while the controls beside them scroll. What's lacking has two lines in the songbook and four in the pedal, and a longer list scrolls there. No line of those lists, or of the forecast, breaks between a note and its "×2". "New jam" shows without scrolling at that size.

On a phone that's held sideways, the whole street, the strip's counts, losses and calls, the line of calls, all 24 keys, "Change the lights" and "Cancel the calls" show together, with white keys at least 36 pixels wide. The title and the other controls are a scroll down, and nothing scrolls sideways. Turning the phone keeps the jam and the loop. This layout is for any landscape window of up to 1000 by 500, and its keys are that wide from 544 pixels across. The strip leaves out its pips there.

## The rules, and how they're checked

The proofs are about the game's rules, and not about the page around them. So for every row below, **it's only tested that the controls do what they say and nothing else, and that the page draws what the rules work out.** That includes all of "Your hands": that one touch of a key makes one press of its own note, that letting go ends it, and that one tap acts once.

| Rule | Proved | Also only tested |
|-|-|-|
| A key press goes to at most one car: the nearest rested one with that note, or else with its octave. | Each press that reaches the street starts just that car honking, and changes no other. It goes unanswered only if there's no such car. (`street.press`, `Jam.press`) Distance is a straight line to the car's middle, or to the picture's edge if the middle is beyond that. A tie goes to the car that came first. (casting.stet, `Car.spot`) | That distance is measured from the pigeon. |
| A honk lasts from 0.13 to 4 seconds, and its driver then has to calm down. | A held key honks for 4 seconds. Only the key or finger that began a honk can cut it short, and never to under 0.13 seconds. The driver is rested after a further 0.35 seconds plus half the honk's length, and no sooner. (driver.stet) The same time passes for every driver, and new ones arrive rested. (`Jam.advance`) | That the page's frames keep time, and that it tells one key or finger from another. |
| A car never leaves in the middle of a honk. | Nothing that the jam does removes or moves a honking car, not even a new jam. Only time or letting go changes its honk. A car keeps its note, kind and lane, and is never swapped for another. (`Jam`) | That on a green a car only goes once it's out of the picture. That the page never goes around these rules by swapping the whole `Jam`. |
| The strip's counts exactly match the cars present. | Each note's count is the number of cars with that note, and the counts add up to all the cars. Its loss is the number of those that are marked to leave. (`take_stock`) | That every car that's counted is in the picture. |
| The strip shows what the next green takes. | On a red light, no car moves, and the marked cars are just the two that came first in each lane of the road that goes next. No mark is added or removed until all of those have gone. Apart from a new jam, only a marked car can leave, on its own road's green, and that green doesn't end until it has taken them all. (`Jam`) | That nobody overtakes, so that those two are at the front. That they do drive off, so that the green ends. That the next forecast appears as soon as they have. Its wording, including "your last". |
| Each car has its own pitch and tone, and is heard in stereo. | A press starts one horn if a car takes it, and otherwise none. (`street.press`) Nothing else starts a horn. (app.stet) | Its pitch, tone and side, that it stops with its honk, and all of the sound itself. |
| Nothing loses a loop, except closing a new one. | The pedal changes its loop only by closing a recording, at a press of the pedal or at 20 seconds. (`Pedal`) Any recording makes a loop that can be saved and read back unchanged. (`Recording.so_far`, `riff.reads_back`) Only one function writes to storage. (app.stet) | That the loop has the notes that were played. That it's saved just as it closes, and loaded as the page opens. Which saves count as damaged. That the page never swaps the whole `Pedal`. |
| A stopped loop presses no key, and never starts by itself. | The pedal begins stopped, and presses keys only while it's playing. Only a press of the pedal starts a stopped loop, and from its beginning. (`Pedal`) | That only P and its button press the pedal. That a playing loop presses its keys on time, unless it has paused for a new jam. |
| No bubble hides a car's note or another bubble. | The box that's set aside for a bubble is inside the picture, and overlaps neither another box nor the square round any car's note. It never moves, and there's always room for the first. (bubbles.stet) | That bubbles and notes fit their boxes and squares. That a bubble points to its car, takes the nearest free place, clears the caption, and lasts just as long as its honk. |
| Each accepted call brings exactly one car with its note, in the order called. | The page opens with no calls. A call is accepted just if fewer than 12 are waiting, and goes last. Unless a new jam is waiting, each car that joins takes the oldest call and has its note. Nothing else removes a call, except canceling. (`Jam`) | That cars do keep joining. |
| Every call that's waiting when you click "New jam" has its car in the new jam, unless you cancel it. | From when a new jam is asked for until it comes, only calling and canceling change the calls. It then has a car of its own for each, with that call's note, and no call is left. (`Jam`, `Jam.renew`) | That the new jam does come. |
| Calling and booking change only which new cars come. | Making or canceling a call or a booking leaves every car, mark and light as it was. The rules above hold whatever is called or booked. (`Jam`) | |
| What a tune or a loop lacks. | A note's need is exactly the most cars that its presses tie up at one moment, however many times a loop goes round. What's lacking is each need beyond the cars present, from low to high. The text is "Everyone's here." just if nothing is lacking. (band.stet) | The rest of the wording, and that each panel works it out for its own tune or loop. |
| "Everyone's here" means that every note will be spot on. | This is proved of a model of a red light, with the real drivers and the real rule for a press. The drivers begin rested, no frame takes over 0.05 seconds, no press is early or over 0.05 seconds late, and the presses never tie up more cars than the needs say. (rehearsal.stet) | That the page follows that model: a tune or a loop makes just the presses that its needs were counted from, each once and on time. |
| A booking brings the note that's furthest short. | The code that makes new cars answers the calls first, unless they're being kept for a new jam. Then, while a booked note is short, it picks the one that's furthest short, and the lowest on a tie. Marked cars count as gone. (`Arrivals.admit`, `Arrivals.admit_keeping_calls`, `Arrivals.fill_lanes`) There's at most one booking, of at most 30 cars, and one that's refused changes nothing. (`Jam`) | That a green and a new jam both give that code the right cars and booking, and use its picks. That the district chooses when nothing is short. That a tune's band is soon all there. |
| "New jam" replaces every car, once nobody is honking. | If any car is honking, nothing changes, except that the new jam is now waiting. Otherwise no old car is left, every driver is rested, and the lights are red with 10 seconds to go. The avenue is next, with its first two cars in each lane marked. The district and the booking are kept, and the new cars take the calls in order. (`Jam.renew`) Only one function asks for a new jam, and it can't start, replace or save a loop. (`street.renew_or_wait`) | That the lanes are full and the crossing is clear. That a new jam that has to wait does come, and that a tune or a loop pauses for it and carries on. |

A proof says nothing about code that panics or never finishes, and those of `street.press` also rely on Stet's experimental model of a page. The ranges of a note, a lane's number, a place in the picture and a honk's length are checked at run time wherever they aren't proved.

The times above are the game's, which moves a frame at a time, by at most 0.1 seconds. So a honk or a rest can be out by a frame, and below ten frames a second the whole game slows down. The sound has a clock of its own, by which a horn lasts from 0.13 to 4.5 seconds. The shortest can outlast its car's honk by up to a frame.

That cars never collide is only tested, as are the lights' timer, which cars a district sends, the songbook and the layouts. A phone is only simulated, by Chromium. test/lines.mjs measures where the lists' lines break. test/hands.mjs tries the keys' edges and the open lists, and test/taps.mjs compares a finger with the mouse on each control. No test tries a pen, a real screen reader, or a touch that stops a scroll.

**The sound** is tested by test/listen.mjs. It plays the built page in Chromium, renders the audio to memory, and measures the samples. It checks the pitch of all eight kinds of car and the tones of five, left and right, distance, when a horn starts and stops, even if it's the first or the frames are uneven, the volume, that a chord of over 30 horns doesn't clip, and that a saved loop is heard only once it's started. It uses one fixed jam and no real audio device, and can't tell whether the horns sound good.

## The code

The page is all in site/src. Start with jam.stet, whose methods are the only way that the page can change a car.

- **Rules,** with no vars or views: jam, casting, traffic, forecast, arrivals, tally, driver, car, roads, notes, districts, horn, answer, phrase, tunes, pedal, riff, band, rehearsal and bubbles.
- **State and sound:** street, player, taps, sound and speaker.
- **Views:** app lays out the page. stage draws the street from scenery, vehicle, bodywork, honk and pigeon. The controls are keyboard, strip, signals, songbook, looper, roster and help.

The page uses Stet's look, icons and dialog. It leaves out widgets/shortcuts, because a note needs its key's release as well as its press, and goes by the key's place and not its letter. The same handler reads L and P. It leaves out widgets/floating for the bubbles, because that keeps one box in the window, and not clear of others. It leaves out widgets/toasts for a refused call, because on a phone a toast would cover the keys or the street. It leaves out extra/gestures for taps, because that's for panning and zooming one picture, and here each finger taps a control of its own. The two lists are the browser's own and not widgets/menus' `Select`, because their options are plain text. It uses `Storage` and not a slot, because a slot follows other tabs. The loop is saved under the key "loop", and saved/ records its type.
