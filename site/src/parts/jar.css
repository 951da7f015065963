svg {
  display: block;
  width: var(--jar-width, 3rem);
  height: auto;
  stroke: light-dark(#4a3626, #0f0c0a);
  stroke-width: 2;
  stroke-linecap: round;
  stroke-linejoin: round;
}

.glass { fill: light-dark(#e3eeee, #a9b8b8); }
.contents { stroke: none; }
.lid { fill: #c85a32; }
.card { fill: #fffdf6; }
.tin { fill: #cfd2d4; }
