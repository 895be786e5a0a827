.stage { position: relative; overflow: hidden; border-radius: 14px; user-select: none }

/* The traffic has a layer of its own, so that moving a car doesn't repaint the scenery. */
#traffic { position: absolute; inset: 0; width: 100%; will-change: transform }
