.pair { display: grid; grid-template-columns: 1fr 1fr; gap: 8px }

/* The height is fixed, so that nothing moves as the traffic changes what's lacking. */
.roster { height: 2.2rem; overflow: auto }
