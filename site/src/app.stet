import ./art/figure
import ./rules/animal { Animal, Species }
import ./rules/named_gaits
import ./rules/run { Run }
import ./views/beast { Beast }

view Page() {
  <main>
    <h1>"A Herd on a Drum"</h1>
    for species in Species.all {
      <div class="coat-{species.name}">
        for named in named_gaits.path {
          <svg
            viewBox="-160 -270 360 280"
            width="300"
            role="img"
            aria-label="{species.label}: {named.label}"
          >
            <Beast figure={figure.draw(Run(Animal(species), named.gait()), 3500)}/>
          </svg>
        }
      </div>
    }
  </main>
}
