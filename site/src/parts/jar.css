svg {
  display: block;
  width: var(--jar-width, 3rem);
  height: auto;
  stroke: var(--outline);
  stroke-width: 2;
  stroke-linecap: round;
  stroke-linejoin: round;
}

.glass { fill: var(--glass); }
.contents { stroke: none; }
.lid { fill: #c85a32; }
.card { fill: #fffdf6; }
.tin { fill: #cfd2d4; }
