// The rows of a strip.
import ../art/shots
import ../comic/panel { Panel }
import ../comic/tier { Tier, meanwhile }
import ./canvases { PanelCanvas }

pub view Tiers(tiers: [Tier]) {
  for row, tier in tiers key row {
    match tier {
      :aside(words) => <p class="aside"><b>{meanwhile}</b>{words}</p>
      :panels(panels) => <div
        class="tier"
        id={if row == tiers.size - 1 { "last-row" } else { none }}
      >
        for i, panel in panels key i { <PanelCanvas panel={panel} delay={delay(panels, i)}/> }
      </div>
    }
  }
}

// A close-up waits for its own thing to land, and a punchline waits for the throw.
fn delay(panels: [Panel], index: Int) -> F64 {
  falls = panels[..=index].count(it => it.shot is :close_up(_, _))
  throws = panels[..index].count(it => it.shot is :toss(_))
  shots.fall_time * F64(falls + throws)
}
