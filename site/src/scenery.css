svg { display: block; width: 100% }
.asphalt { fill: #24253b }
.sidewalk { fill: #434466; stroke: #5a5b80; stroke-width: 3 }
.shadow { fill: #0b0b1c; opacity: 0.3 }
.box { stroke: #6e6142; stroke-width: 2 }
.dashes { stroke: #63658a; stroke-width: 2; stroke-dasharray: 18 16 }
.zebra { fill: #9091ad }
.road-name {
  fill: #a0a2c6;
  font: 700 11px var(--font-sans);
  letter-spacing: 3px;
  text-anchor: middle;
  text-transform: uppercase;
}
.footpath { fill: none; stroke: #5b5f6b; stroke-width: 15; stroke-linecap: round }
.pond { fill: #2f6794; stroke: #6a7a9e; stroke-width: 4 }
.ripples { stroke: #5f9bc6; stroke-width: 2; stroke-linecap: round }
.skylight { fill: #e0ad62; opacity: 0.75 }
.parasol { fill: none; stroke-width: 20; stroke-dasharray: 7.854 }
.court { fill: none; stroke: #8c9bc2; stroke-width: 2 }
.court .painted { fill: #85505c }

.neon { filter: drop-shadow(0 0 7px #ff5fc1) }
.neon rect { fill: none; stroke: #78dcff; stroke-width: 3 }
.neon text { fill: #ffc2e8; font: italic 700 46px Georgia, serif; text-anchor: middle }
