import ./art/strip { Strip }
import ./player
import ./rules/design { Design }
import ./rules/run { Run }
import ./views/animal_panel { AnimalPanel }
import ./views/drawings { Definitions }
import ./views/drum_panel { DrumPanel }
import ./views/gait_panel { GaitPanel }
import ./views/herd { Herd }
import ./views/print_panel { PrintPanel }
import ./views/stage { Stage }

view Page() {
  var design = Design {}
  live run = Run(@design.animal, @design.gait)
  live strip = Strip(@run, @design.drum)

  <main class="coat-{@design.animal.species.name}">
    <header class="masthead">
      <h1>"A Herd on a Drum"</h1>
      <p>"Shape an animal, time its feet, and print a zoetrope that sets it running."</p>
    </header>
    <Definitions strip={@strip}/>
    <Herd strip={@strip}/>
    <div class="bench">
      <div class="studio">
        <Stage run={@run} on.step={player.step(@design.drum)}/>
        <AnimalPanel animal={edit @design.animal}/>
        <GaitPanel gait={edit @design.gait} run={@run}/>
      </div>
      <DrumPanel drum={edit @design.drum} strip={@strip}/>
    </div>
    <PrintPanel strip={@strip}/>
  </main>
}
