.stage { position: relative; overflow: hidden; border-radius: 14px; cursor: crosshair; touch-action: pan-y; -webkit-user-select: none; user-select: none }

/* The traffic has a layer of its own, so that moving a car doesn't repaint the scenery. */
#traffic { position: absolute; inset: 0; width: 100%; will-change: transform }

#caption {
  position: absolute;
  bottom: 10px;
  left: 10px;
  max-width: 40%;
  margin: 0;
  padding: 6px 12px;
  border-radius: 10px;
  background: #12121fe6;
  color: var(--cream);
  font-size: 0.875rem;
  line-height: 1.3;
  pointer-events: none;
}

/* A phone, upright or held sideways as in app.css. The caption shrinks with the street, so that
   three lines stay off the roads and the bubbles. */
@media (max-width: 600px), (orientation: landscape) and (max-width: 1000px) and (max-height: 500px) {
  .stage { container-type: inline-size }
  #caption { bottom: 0.9cqw; left: 4px; padding: 0.7cqw 1.8cqw; font-size: min(0.7rem, 2.9cqw) }
}
