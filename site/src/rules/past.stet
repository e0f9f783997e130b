// The designs that saves have replaced. Only one design is saved, and any tab can save over it, so
// these are kept for Undo to go back through when the page is next opened.
import json { Json }
import ./design { Design }

pub const most_kept = 1000

// The oldest comes first.
pub data Past { designs: List<Design> = [] }

pub Past is Json

pub fn Past.keep(edit self, replaced: Design) {
  claim @designs.last() == replaced
  claim @designs.size <= max(old @designs.size, most_kept)

  // Only the oldest is ever forgotten, and only once a thousand are kept.
  claim every i, earlier in old @designs {
    @designs.has(earlier) or (i == 0 and @designs.size >= 1000)
  }

  // Each is kept once, or else going back and forth with Undo would crowd out the rest.
  if @designs.find(replaced) is some(at) {
    _ = @designs.remove(at)
  } else if @designs.size >= most_kept {
    _ = @designs.remove(0)
  }

  @designs.push(replaced)
}
