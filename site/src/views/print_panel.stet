// The sheets to print. The screen shows one at a time, and a printout has them all.
import icons { Icon }
import widgets/tabs
import ../art/strip { Strip }
import ../rules/design { Role }
import ../sheets/base_sheet { BaseSheet }
import ../sheets/footprint_sheet { FootprintSheet }
import ../sheets/strip_sheet { StripSheet }
import ../sheets/wall_sheets { FirstWallSheet, SecondWallSheet }
import ./wording

table Sheet  | label: Str {
  strip      | "Strip"
  wall       | "Wall"
  more_wall  | "More wall"
  base       | "Base"
  footprints | "Footprints"
  follower   | "Follower's footprints"
}

// The focus comes too, and waits on the heading, so that the next Tab reaches the Print button.
pub fn go_to_sheets() {
  Window.focus("print-heading")
  Window.scroll_to("print")
}

pub view PrintPanel(strip: Strip, shortened_by: Role?) {
  var chosen = Sheet.strip
  var is_inked = true
  live sheets = Sheet.all.filter(sheet => sheet != :follower or strip.follower is not none)
  live shown = if @sheets.has(@chosen) { @chosen } else { Sheet.footprints }

  <section class="print-panel" id="print">
    <div class="panel">
      <h2 id="print-heading" tabindex="-1">"Print it and spin it"</h2>
      <button class="primary" on.click={Window.print()}>
        <Icon name={icons.printer}/> "Print {@sheets.size.with_noun("sheet", "sheets")}"
      </button>
      <p class="muted">
        "Use A4 or Letter, on its side, at actual size. The wall and the base need thin card."
      </p>
      <label><input type="checkbox" checked={edit @is_inked}/> "Print the wall dark"</label>
      if not @is_inked {
        <p class="muted">"Paint it black, or trace it onto black card, for a clear picture."</p>
      }
      <ol>
        for i, step in wording.assembly(strip.drum) key i { <li>{step}</li> }
      </ol>
    </div>
    <div class="sheets">
      <tabs.Tabs
        id="sheets"
        aria-label="Sheets"
        items={@sheets}
        selected={@shown}
        on.select={@chosen = value}
      >
        view label(sheet) { {sheet.label} }
      </tabs.Tabs>
      <tabs.Panel id="sheets">
        for sheet in @sheets {
          <div class="printout printout-{sheet.name}" class.shown={sheet == @shown}>
            match sheet {
              :strip => <StripSheet strip={strip}/>
              :wall => <FirstWallSheet drum={strip.drum} is_inked={@is_inked}/>
              :more_wall => <SecondWallSheet drum={strip.drum} is_inked={@is_inked}/>
              :base => <BaseSheet drum={strip.drum}/>
              :footprints => <FootprintSheet
                poses={strip.leader}
                role={:leader}
                drum={strip.drum}
                shortened_by={shortened_by}
              />
              :follower => if strip.follower is some(follower) {
                <FootprintSheet poses={follower.poses} role={:follower} drum={strip.drum}/>
              }
            }
          </div>
        }
      </tabs.Panel>
    </div>
  </section>
}
