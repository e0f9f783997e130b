/* The sheets to print. Inside one, a pixel is a millimeter. */
.paper { display: block; background: white; font-size: 3.4px }
.paper text { fill: var(--black) }
.paper .title { font: 700 5.5px var(--font-heading) }
.paper .step { font-size: 4.2px }
.paper .fine { font-size: 2.7px }
.paper .centered { text-anchor: middle }
.cut { fill: none; stroke: var(--black); stroke-width: 0.2 }
.fold { stroke-dasharray: 2 1.5; stroke-width: 0.5 }
.seam { stroke-dasharray: 0.2 1 }
.hole { fill: white }

@media screen {
  .print-panel {
    display: grid;
    grid-template-columns: 17rem minmax(0, 1fr);
    gap: 1rem 2rem;
    margin-top: 2rem;
    padding-top: 1.5rem;
    border-top: 1px solid var(--border);
  }
  .print-panel ol { display: grid; gap: 0.4rem; padding-inline-start: 1.2rem }
  .sheets [role="tablist"] { flex-wrap: wrap; row-gap: 0 }
  .printout { padding: 3%; border-radius: 2px; background: white; box-shadow: 0 1px 3px #0003, 0 8px 24px #0001 }
  .printout:not(.shown) { display: none }
  .paper { width: 100%; height: auto }
}

@media screen and (max-width: 60rem) {
  .print-panel { grid-template-columns: minmax(0, 1fr) }
}

@page { size: landscape; margin: 10mm }

@media print {
  html, body { background: white }
  main > :not(.print-panel, .definitions), .print-panel > .panel, .sheets [role="tablist"] { display: none }
  .sheets [role="tabpanel"] { display: block; margin: 0; padding: 0 }
  .printout + .printout { margin: 0; break-before: page }
  .paper { max-width: none; margin-inline: auto }
}
