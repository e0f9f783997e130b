@import "stet/look";
@import "./inks.css";

@palette { color: #b04a24; gray: warm }

.stage > svg { display: block; width: 100%; background: var(--sky); border-radius: var(--radius) }
.stage > .row { --gap: 0.25rem; padding-block: 0.5rem }
.play { min-width: 5.25rem }
