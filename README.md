# Traffic Jam Horn Section

A keyboard made of gridlocked cars. Each car has one horn note, and the creeping traffic keeps changing which notes you have. The page synthesizes all of its sound. It's written in Stet, whose pages are experimental, and has only been tried in Chromium.

    stet run --watch    # serves it at http://127.0.0.1:8080, and needs Node 22.15 or later
    stet test
    stet prove

## Playing it

- **Play** two octaves by mouse or touch, or with the rows from Z to M and from Q to U. The black keys are on the rows above those.
- **Move the pigeon** by clicking the street, and then with the arrow keys if you like. "Nearest" is measured from it, and so is the stereo, so try headphones.
- **Change the lights** with L, or leave them on their timer. The roads take turns, and a green lets the front two cars out of each lane. Choose where the new cars come from, and the jam drifts into that district's scale.
- **The strip** above the keys counts the cars that have each note, and marks in green those that the next green takes. While those cars are driving off, it shows the ones that haven't yet gone.
- **The songbook** has the jam attempt a tune, or teaches it to you a key at a time.
- **The loop pedal,** P, records a riff of up to 20 seconds. Each time round, it's played by whoever is in the jam by then.

A honk lasts from 0.13 to 4 seconds. Its driver is rested again after 0.35 seconds, plus half the honk's length. A car is present while any of it is in the picture. Of two cars that are equally near, the one that came first answers. Nothing is saved, so a reload brings a new jam.

## The rules, and how they're checked

| Rule | Proved | Only tested |
|-|-|-|
| A key press goes to at most one car: the nearest rested one with that note, or else with its octave. | A press starts just that car honking, and changes no other. It goes unanswered only if there's no such car. (`Jam.press`) | Working out where a car is and how far away. That a key, click or touch makes one press, of the right note, from the pigeon's place. |
| A car never leaves in the middle of a honk. | As time passes, a honking car stays, and gets no further along its lane, until its honk has run its length. Pressing keys, letting go of them, changing the lights and choosing a district remove no car. (`Jam`'s methods) | That a honk is ended only by the key or finger that began it. That a horn's sound is started and stopped with its honk. |
| The strip's counts exactly match the cars present. | Each note's count is the number of cars with that note, and the counts add up to all the cars. Its loss is the number of those that are marked to leave. (`take_stock`) | That the strip and the picture draw those figures and those cars. |
| The strip shows what the next green takes. | Only a marked car can leave, and only while a light is green. (`Jam.advance`) | That the green takes every car that was marked for it, and then ends. |

That cars never collide is only tested, as are the arrivals, the songbook and the loop pedal. The tests check the pitch, side and loudness that the synthesizer is asked for, and run it in Chromium, but none listens to what comes out.

## The code

It's all in site/src. Start with jam.stet, whose methods are the only way that the page can change a car.

- **Rules,** with no vars or views: jam, casting, traffic, arrivals, tally, driver, car, roads, notes, districts, horn, answer, phrase, tunes and pedal.
- **State and sound:** street, player, sound and speaker.
- **Views:** app lays out the page. stage draws the street from scenery, vehicle, bodywork, honk and pigeon. The controls are keyboard, strip, signals, songbook, looper and help.

The page uses Stet's look, icons and dialog. It leaves out widgets/shortcuts, because a note needs its key's release as well as its press, and goes by the key's place and not its letter. The same handler reads L and P.
