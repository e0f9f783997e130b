// The steps that Undo and Redo go through. rules/gesture.stet says when a change becomes one, and
// each is saved as it's made.
import extra/undo
import ./links
import ./rules/design { Design }
import ./rules/gesture { Gesture, Input }
import ./saves

var gesture = Gesture()

// The design as of the last step. The one that's showing runs ahead of it during a gesture.
var settled = saves.latest()
var steps = steps_before(saves.latest(), saves.earlier())

pub live can_undo = @steps.can_undo()
pub live can_redo = @steps.can_redo()

fn steps_before(current: Design, earlier: [Design]) -> undo.History<Design> {
  var found = undo.History<Design>.new()
  for replaced in earlier {
    if replaced != current { found.record(replaced) }
  }

  found
}

// Returns the design to go back to, if what's showing is to be given up.
pub fn hear(input: Input, shown: Design) -> Design? {
  match @gesture.hear(input, shown != @settled) {
    :wait => {}
    :put_back => return @settled
    :new_step => {
      @steps.record(@settled)
      settle(shown)
    }

    // A held key saves at each repeat, but the designs that it passes through aren't kept.
    :same_step => settle(shown, superseded: @settled)
  }

  none
}

pub type Retrace = undo | redo

// Returns the design that it leads to.
pub fn retrace(way: Retrace, shown: Design) -> Design {
  var reached = hear(:undo_or_redo, shown) else shown
  has_moved = match way {
    :undo => @steps.undo(edit reached)
    :redo => @steps.redo(edit reached)
  }

  if has_moved { settle(reached) }
  reached
}

// A linked herd is a step that isn't saved, so looking at a friend's doesn't lose your own.
pub fn add_unsaved(linked: Design) { @steps.change(edit @settled, it => it = linked) }

fn settle(design: Design, superseded: Design? = none) {
  saves.save(design, superseded: superseded)
  @settled = design

  // A reload would otherwise bring the linked herd back.
  links.clear_address()
}
