/* The pictures are ink on paper, so their colors are the same in dark mode and in print. */
:root {
  --sky: #fbf1dc;
  --earth: #e9cf9c;
  --grass: #77803c;
  --black: #2a1d16;
  --haze: 0%;
}

.coat-gazelle { --coat: #cb7a33; --shade: #96521f; --pale: #f1d6ab; --dark: #542e1a; --horn: #38261c }
.coat-stag { --coat: #9c4f2b; --shade: #6a331b; --pale: #e6bd88; --dark: #5d2e1a; --horn: #806544 }
.coat-ram { --coat: #5f5049; --shade: #3d332e; --pale: #a3907c; --dark: #3d332e; --horn: #d09338 }
.coat-bison { --coat: #68432a; --shade: #3f281a; --pale: #96622f; --dark: #4d301e; --horn: #b0956a }
.coat-horse { --coat: #a6452a; --shade: #712b1a; --pale: #f1d6ab; --dark: #33201a; --horn: #c49a48 }
.coat-giraffe { --coat: #dfa74c; --shade: #b07a2e; --pale: #f1d6ab; --dark: #8c481f; --horn: #65351a }

.ink-coat { --ink: var(--coat) }
.ink-shade { --ink: var(--shade) }
.ink-pale { --ink: var(--pale) }
.ink-dark { --ink: var(--dark) }
.ink-horn { --ink: var(--horn) }
.ink-black { --ink: var(--black) }
[class^="ink-"] { fill: color-mix(in srgb, var(--ink), var(--sky) var(--haze)) }

.sky { fill: var(--sky) }
.sun { fill: #f7d998 }
.hills { fill: #f4e3c0 }
.earth { fill: var(--earth) }
.landmark-tuft, .landmark-sprout { fill: var(--grass) }
.landmark-stone, .landmark-pebbles { fill: #a3824f }

.foot-left_hind { --foot: #2f7fa8 }
.foot-left_fore { --foot: #3f9265 }
.foot-right_hind { --foot: #9358a6 }
.foot-right_fore { --foot: #d0562a }

.print, .stance { fill: var(--foot) }
.distant { --haze: 55% }
.faint { --haze: 68% }
.bones { fill: none; stroke: var(--foot, var(--black)); stroke-width: 3; stroke-linejoin: round }
.joint { fill: white; stroke: var(--foot); stroke-width: 1.2 }

.wall { fill: var(--black) }
.drum .wall { fill: #38281f }
.drum .wall.inside { fill: #59443a }
.drum .slot { fill: var(--sky) }
.drum-shadow { fill: black; opacity: 0.13 }
.floor { fill: #c9a971 }
.pin { fill: #8a6a2e }
.trim { fill: none; stroke: #d9a94f; stroke-width: 1.4; stroke-linecap: round; stroke-linejoin: round }
