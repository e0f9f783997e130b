// The controls for an animal's build.
import ../art/figure
import ../rules/animal {
  Animal, Horns, Species, longest_horns, longest_neck, longest_part, shortest_neck, shortest_part,
}
import ../rules/named_gaits { NamedGait }
import ../rules/run { Run }
import ./beast { Beast }
import ./slider { Slider }

pub view AnimalPanel(edit animal: Animal) {
  <section class="panel animal-panel">
    <h2>"Build an animal"</h2>
    <div class="species" role="group" aria-label="Species">
      for species in Species.all {
        <button
          class="plain"
          aria-pressed={species == @animal.species}
          on.click={@animal = Animal(species)}
        >
          <Portrait species={species}/>
          {species.label}
        </button>
      }
    </div>
    <Slider
      label="Legs"
      unit=" cm"
      amount={@animal.legs}
      low={shortest_part}
      high={longest_part}
      on.slide={@animal.legs = value}
    />
    <Slider
      label="Back"
      unit=" cm"
      amount={@animal.back}
      low={shortest_part}
      high={longest_part}
      on.slide={@animal.back = value}
    />
    <Slider
      label="Neck"
      unit=" cm"
      amount={@animal.neck}
      low={shortest_neck}
      high={longest_neck}
      on.slide={@animal.neck = value}
    />
    <Slider label="Bulk" unit="%" amount={@animal.bulk} on.slide={@animal.bulk = value}/>
    <Slider label="Hump" unit="%" amount={@animal.hump} on.slide={@animal.hump = value}/>
    <Slider
      label="Horns"
      unit=" cm"
      amount={@animal.horn_length}
      high={longest_horns}
      on.slide={@animal.horn_length = value}
    />
    <div class="chips" role="group" aria-label="Shape of the horns">
      for horns in Horns.all {
        <button
          class="small"
          aria-pressed={horns == @animal.horns and @animal.horn_length > 0}
          on.click={@animal.grow(horns)}
        >
          {horns.label}
        </button>
      }
    </div>
  </section>
}

view Portrait(species: Species) {
  live pose = figure.draw(Run(Animal(species), NamedGait.trot.gait()), 3000)
  live extent = figure.extent_of([@pose])

  <svg
    class="coat-{species.name}"
    viewBox="{@extent.left} {-@extent.top} {@extent.width()} {@extent.top}"
    aria-hidden="true"
  >
    <Beast figure={@pose}/>
  </svg>
}
