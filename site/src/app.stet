import ./rules/animal { Animal }
import ./rules/named_gaits { NamedGait }
import ./rules/run { Run }
import ./views/stage { Stage }

view Page() {
  <main class="coat-stag">
    <h1>"A Herd on a Drum"</h1>
    <Stage run={Run(Animal(:stag), NamedGait.gallop.gait())}/>
  </main>
}
