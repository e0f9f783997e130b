// The page's title, and the buttons beside it.
import icons { Icon }
import ../history { Retrace }
import ../links
import ../rules/design { Design }
import ./print_panel

pub view Masthead(design: Design, on.retrace: Retrace) {
  <header class="masthead">
    <h1>"A Herd on a Drum"</h1>
    <p>"Shape an animal, time its feet, and print a zoetrope that sets it running."</p>
    <div class="row">
      <button
        class="ghost icon"
        aria-label="Undo"
        disabled={not history.can_undo}
        on.click={on.retrace(:undo)}
      >
        <Icon name={icons.undo_2}/>
      </button>
      <button
        class="ghost icon"
        aria-label="Redo"
        disabled={not history.can_redo}
        on.click={on.retrace(:redo)}
      >
        <Icon name={icons.redo_2}/>
      </button>
      <button class="ghost" on.click={links.copy_link(design)}>
        <Icon name={icons.link}/> "Copy link"
      </button>
      <button on.click={print_panel.go_to_sheets()}>
        <Icon name={icons.scissors}/> "See the sheets"
      </button>
    </div>
  </header>
}
