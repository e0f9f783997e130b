// The page, and the design that all its panels share.
import widgets/toasts
import ./art/strip { Strip }
import ./history { Retrace }
import ./links
import ./player
import ./rules/design { Role }
import ./rules/gesture { Input }
import ./rules/runners { Runners }
import ./saves
import ./views/animal_panel { AnimalPanel }
import ./views/drawings { Definitions }
import ./views/drum_panel { DrumPanel }
import ./views/gait_panel { GaitPanel }
import ./views/herd { Herd }
import ./views/listeners { Bench, Main }
import ./views/masthead { Masthead }
import ./views/print_panel { PrintPanel }
import ./views/stage { Stage }

var design = saves.latest()
live runners = Runners(@design)
live strip = Strip(@runners, @design.drum)

// Which animal the controls show. That's the leader if there's no follower.
var chosen = Role.leader

task open_link {
  @design = links.read_address() else return
  history.add_unsaved(@design)
}

fn hear(input: Input) {
  if history.hear(input, @design) is some(restored) { @design = restored }
}

fn retrace(way: Retrace) { @design = history.retrace(way, @design) }

view Page() {
  <Main
    class="coat-{@design.animal.species.name}"
    on.hear={hear(value)}
    on.retrace={retrace(value)}
  >
    <Masthead design={@design} on.retrace={retrace(value)}/>
    <Definitions strip={@strip}/>
    <Herd strip={@strip}/>
    <Bench on.hear={hear(value)}>
      <div class="studio">
        <Stage runners={@runners} facing={@design.drum.facing} on.step={player.step(@design.drum)}/>
        <AnimalPanel design={edit @design} role={edit @chosen}/>
        <GaitPanel design={edit @design} role={@chosen} runners={@runners}/>
      </div>
      <DrumPanel drum={edit @design.drum} strip={@strip}/>
    </Bench>
    <PrintPanel strip={@strip} shortened_by={@runners.shortened_by}/>
    <toasts.ToastList/>
  </Main>
}
