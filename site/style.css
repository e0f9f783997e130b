@import "stet/look";
@import "./inks.css";
@import "./paper.css";

@palette { color: #b04a24; gray: warm }

:root { --font-heading: "Iowan Old Style", "Palatino Linotype", Palatino, Georgia, "Liberation Serif", serif }

@media screen {
  main { max-width: 88rem; margin-inline: auto; padding: 1rem 1.5rem 4rem; counter-reset: step }
}

.masthead { display: flex; flex-wrap: wrap; align-items: baseline; gap: 0.25rem 1rem; margin-bottom: 0.75rem }
.masthead > * { margin: 0 }
.masthead .row { --gap: 0.25rem; align-self: center; margin-inline-start: auto }
.masthead h1 { font-size: 2rem }
.masthead p { color: var(--muted-foreground) }

.definitions { position: absolute; width: 0; height: 0 }

.herd { position: relative; margin: 0 0 1.25rem }
.herd svg { display: block; width: 100%; height: 9rem; border-radius: var(--radius) }
.herd figcaption {
  position: absolute;
  inset: auto auto -0.6rem 50%;
  translate: -50%;
  padding-inline: 0.7rem;
  border-radius: 1rem;
  background: var(--black);
  color: var(--sky);
  font-size: 0.72rem;
  line-height: 1.15rem;
}

.bench { display: grid; grid-template-columns: minmax(0, 1fr) 20rem; gap: 2rem; align-items: start }
.studio {
  display: grid;
  grid-template: "animal stage" auto "animal gait" 1fr / 17rem minmax(0, 1fr);
  gap: 0.25rem 2rem;
}

.panel { display: grid; gap: 0.7rem; align-content: start }
.panel > * { margin: 0 }
.panel h2 { display: flex; align-items: center; gap: 0.5rem; font-size: 1.3rem; counter-increment: step }
.panel h2::before {
  content: counter(step);
  width: 1.5rem;
  border-radius: 50%;
  background: var(--primary);
  color: var(--primary-foreground);
  font: 600 0.85rem / 1.5rem var(--font-sans);
  text-align: center;
}

.slider { display: grid; grid-template-columns: var(--label-width, 2.75rem) 1fr 3.5rem; align-items: center; gap: 0.5rem }
.slider input { grid-column: auto; width: 100%; min-width: 0; margin: 0 }
.reading { color: var(--muted-foreground); font-variant-numeric: tabular-nums; font-weight: 400; text-align: end }

.hint { margin: 0; color: var(--muted-foreground); font-size: 0.8rem; text-align: center }

.chips { display: flex; flex-wrap: wrap; gap: 0.3rem }
.chips button { border-radius: 1rem }
.chips [aria-pressed="true"] { background: var(--primary); border-color: var(--primary); color: var(--primary-foreground) }

.stage { grid-area: stage; background: var(--background) }
.stage > svg { display: block; width: 100%; background: var(--sky); border-radius: var(--radius) }
.stage > .row { --gap: 0.25rem; padding-block: 0.5rem }
.play { min-width: 5.25rem }

.animal-panel { grid-area: animal }
.animal-panel .chips button { flex: auto; padding-inline: 0.3rem }
.roles { display: grid; gap: 0.3rem }
.roles .segmented { display: flex }
.roles .segmented button { flex: 1 }
.panel > .true-size { margin-top: -0.5rem }
.species { display: grid; grid-template-columns: repeat(3, 1fr); gap: 0.4rem }
.species button {
  display: grid;
  gap: 0.2rem;
  justify-content: stretch;
  padding: 0.5rem 0.3rem 0.2rem;
  border: 2px solid transparent;
  border-radius: var(--radius);
  background: var(--sky);
  color: var(--black);
  font-size: 0.8rem;
  text-align: center;
}
.species button:hover { border-color: var(--earth) }
.species button[aria-pressed="true"] { border-color: var(--primary); font-weight: 600 }
.species svg { width: 100%; height: 3.4rem }

.gait-panel { grid-area: gait; --label-width: 8rem; gap: 0.55rem }
.haste .chips { justify-content: space-between }
.haste input { display: block; width: calc(100% - 2.5rem); margin: 0.2rem auto 0 }
.reach:not(.warning) { color: var(--muted-foreground) }

.footfalls { display: grid; gap: 0.3rem; --label-width: 5rem; --thumb: 1.5rem }
.lane { position: relative; height: var(--thumb) }
.lane svg { display: block; width: 100%; height: 100%; border-radius: 4px; background: var(--muted) }
.footfall:not(.down) .stance { opacity: 0.55 }
.playhead { stroke: var(--foreground); vector-effect: non-scaling-stroke }

/* The slider overhangs its lane by half a thumb, so that the thumb's middle is where the bar starts. */
.lane input {
  position: absolute;
  inset: 0 auto 0 calc(var(--thumb) / -2);
  width: calc(99% + var(--thumb));
  max-width: none;
  height: 100%;
  min-height: 0;
  background: none;
  appearance: none;
  cursor: ew-resize;
}
.lane input::-webkit-slider-runnable-track { height: 100%; background: none }
.lane input::-moz-range-track { background: none }
.lane input::-webkit-slider-thumb {
  width: var(--thumb);
  height: var(--thumb);
  margin: 0;
  border: 5px solid var(--foot);
  border-radius: 50%;
  background: white;
  box-shadow: none;
  appearance: none;
}
.lane input::-moz-range-thumb {
  box-sizing: border-box;
  width: var(--thumb);
  height: var(--thumb);
  border: 5px solid var(--foot);
  border-radius: 50%;
  background: white;
}

.drum { display: block; width: 100%; max-width: 20rem; margin-inline: auto; cursor: grab; touch-action: pan-y; user-select: none }
.drum:active { cursor: grabbing }
.chips > span { width: 2.95rem; align-self: center }
.count strong { display: block; font-family: var(--font-heading); font-size: 1.2rem }
.height strong, .keeping-up strong { white-space: nowrap }

@media screen and (46rem < width <= 72rem) {
  .drum-panel { grid-template-columns: 17rem 1fr; column-gap: 2rem; align-items: center }
  .drum-panel h2 { grid-column: 1 / -1 }
}

@media screen and (max-width: 72rem) {
  .bench { grid-template-columns: minmax(0, 1fr) }
}

/* On a phone, the animal stays in sight while its sliders scroll under it. */
@media screen and (max-width: 46rem) {
  main { padding-inline: 1rem }
  .herd svg { height: 6rem }
  .studio { display: flex; flex-direction: column; gap: 1rem }
  @media (min-height: 36rem) {
    .stage { position: sticky; top: 0; z-index: 1 }

    /* A control that gets the focus stops below the stage's picture and its row of buttons.
       The 2.2 is `aspect_ratio`, in src/views/stage.stet. */
    .studio .panel :is(button, input) { scroll-margin-top: calc(100vw / 2.2 + 3rem) }
  }
}
