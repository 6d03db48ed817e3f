.drums {
  display: inline-flex;
  gap: 2px;
  padding: 2px;
  border: 1px solid var(--brass);
  border-radius: 4px;
  background: black;
  font: 700 1.25rem/1.45 ui-monospace, "Liberation Mono", monospace;
}

.drums span {
  padding-inline: 0.22em;
  background: linear-gradient(#050505, #3a3a38 45%, #050505);
  color: white;
}

.drums .fraction { background: linear-gradient(#8f897a, #fffaf0 30% 65%, #8f897a); color: #a82218; }

.gauge { flex: none; width: 7rem; fill: #2b2619; }
.face { fill: var(--cream); stroke: var(--brass); stroke-width: 3; }
.on-time { fill: none; stroke: #69b387; stroke-width: 7; }
.graduation { stroke: #2b2619; stroke-width: 1.2; }
.needle { fill: #b92f24; }
text { font-size: 9px; font-weight: 700; text-anchor: middle; }

@media (width < 36rem) {
  .drums { font-size: 0.95rem; }
  .gauge { display: none; }
}
