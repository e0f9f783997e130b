// The sheets to print. The screen shows one at a time, and a printout has them all.
import icons { Icon }
import widgets/tabs
import ../art/strip { Strip }
import ../sheets/strip_sheet { StripSheet }

table Sheet | label: Str {
  strip     | "Strip"
}

pub view PrintPanel(strip: Strip) {
  var shown = Sheet.strip

  <section class="print-panel" id="print">
    <div class="panel">
      <h2>"Print it and spin it"</h2>
      <button class="primary" on.click={Window.print()}>
        <Icon name={icons.printer}/> "Print {Sheet.all.size.with_noun("sheet", "sheets")}"
      </button>
      <p class="muted">"Use A4 or Letter, on its side, at actual size."</p>
    </div>
    <div class="sheets">
      <tabs.Tabs
        id="sheets"
        aria-label="Sheets"
        items={Sheet.all}
        selected={@shown}
        on.select={@shown = value}
      >
        view label(sheet) { {sheet.label} }
      </tabs.Tabs>
      <tabs.Panel id="sheets">
        for sheet in Sheet.all {
          <div class="printout printout-{sheet.name}" class.shown={sheet == @shown}>
            match sheet {
              :strip => <StripSheet strip={strip}/>
            }
          </div>
        }
      </tabs.Panel>
    </div>
  </section>
}
