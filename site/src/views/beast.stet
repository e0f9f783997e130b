// Draws a figure, with its feet on y = 0. The colors are in inks.css.
import ../art/figure { Figure }
import ../art/outline { path_of }

pub view Beast(figure: Figure) {
  for i, layer in figure key i {
    <path class="ink-{layer.ink.name}" d={path_of(layer.outlines)}/>
  }
}
