// The controls for an animal's build, and for which animal that is.
import icons { Icon }
import ../art/extent { extent_of }
import ../art/figure
import ../rules/animal {
  Animal, Horns, Species, longest_horns, longest_neck, longest_part, shortest_neck, shortest_part,
  smallest_size,
}
import ../rules/design { Design, Follower, Role }
import ../rules/named_gaits { NamedGait }
import ../rules/run { Run }
import ./beast { Beast }
import ./slider { Slider }
import ./wording

pub view AnimalPanel(edit design: Design, edit role: Role) {
  live animal = @design.animal_of(@role)

  <section class="panel animal-panel">
    <h2>
      if @design.follower is none { "Build an animal" } else { "Build the {@role.name}" }
    </h2>
    <Roles design={edit @design} role={edit @role}/>
    <div class="species" role="group" aria-label="Species">
      for species in Species.all {
        <button
          class="plain"
          aria-pressed={species == @animal.species}
          on.click={@design.animal_of(@role) = Animal(species)}
        >
          <Portrait species={species}/>
          {species.label}
        </button>
      }
    </div>
    if @role == :follower and @design.follower is some(follower) {
      <Slider
        label="Size"
        unit="%"
        amount={follower.size}
        low={smallest_size}
        on.slide={@design.follower = Follower { ..follower, size: value }}
      />
      <p class="hint true-size">{true_size(follower)}</p>
    }
    <Slider
      label="Legs"
      unit=" cm"
      amount={@animal.legs}
      low={shortest_part}
      high={longest_part}
      on.slide={@design.animal_of(@role).legs = value}
    />
    <Slider
      label="Back"
      unit=" cm"
      amount={@animal.back}
      low={shortest_part}
      high={longest_part}
      on.slide={@design.animal_of(@role).back = value}
    />
    <Slider
      label="Neck"
      unit=" cm"
      amount={@animal.neck}
      low={shortest_neck}
      high={longest_neck}
      on.slide={@design.animal_of(@role).neck = value}
    />
    <Slider
      label="Bulk"
      unit="%"
      amount={@animal.bulk}
      on.slide={@design.animal_of(@role).bulk = value}
    />
    <Slider
      label="Hump"
      unit="%"
      amount={@animal.hump}
      on.slide={@design.animal_of(@role).hump = value}
    />
    <Slider
      label="Horns"
      unit=" cm"
      amount={@animal.horn_length}
      high={longest_horns}
      on.slide={@design.animal_of(@role).horn_length = value}
    />
    <div class="chips" role="group" aria-label="Shape of the horns">
      for horns in Horns.all {
        <button
          class="small"
          aria-pressed={horns == @animal.horns and @animal.horn_length > 0}
          on.click={@design.animal_of(@role).grow(horns)}
        >
          {horns.label}
        </button>
      }
    </div>
  </section>
}

// One button both adds and removes, so that it keeps the focus.
view Roles(edit design: Design, edit role: Role) {
  fn add_or_remove() {
    if @design.follower is none {
      @design.follower = @design.calf()
      @role = :follower
    } else {
      @design.follower = none
    }
  }

  <div class="roles">
    if @design.follower is not none {
      <div class="segmented" role="group" aria-label="The animal to change">
        for choice in Role.all {
          <button aria-pressed={choice == @role} on.click={@role = choice}>{choice.label}</button>
        }
      </div>
    }
    <button class="small" class.ghost={@design.follower is not none} on.click={add_or_remove()}>
      if @design.follower is none {
        <Icon name={icons.plus}/> "Add a follower"
      } else {
        <Icon name={icons.x}/> "Remove the follower"
      }
    </button>
  </div>
}

// The other sliders give the build at full size.
fn true_size(follower: Follower) -> Text {
  legs = wording.length(F64(follower.animal.legs * follower.size) / 100.0)
  back = wording.length(F64(follower.animal.back * follower.size) / 100.0)
  "Legs of {legs}, and a back of {back}"
}

view Portrait(species: Species) {
  live pose = figure.draw(Run(Animal(species), NamedGait.trot.gait()), 3000, :right)
  live extent = extent_of([@pose])

  <svg
    class="coat-{species.name}"
    viewBox="{@extent.left} {-@extent.top} {@extent.width()} {@extent.top}"
    aria-hidden="true"
  >
    <Beast figure={@pose}/>
  </svg>
}
