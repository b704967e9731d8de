// Every return, with lines from each business to the returns that wait for it.
import ../game
import ./tile { Tile }
import ./tones
import ./webs { Link, Web }

// A web is 100 units wide, and each of its two columns is this wide.
const column_width = 44

pub view ClientMap() {
  <Legend/>
  <div class="webs">
    for web in webs.of(game.firm.caseload) { <div class="family"><WebOfReturns web={web}/></div> }
  </div>
  <h3>"People with no business to wait for"</h3>
  <div class="loners">
    for id in webs.loners(game.firm.caseload) { <Tile id={id}/> }
  </div>
}

view Legend() {
  <div class="legend graphic">
    <h3>"Businesses, and the owners who wait for them"</h3>
    <span class="documents">"Documents: ● in, ○ missing"</span>
    <span>"Chance on time:"</span>
    <span data-tone="unlikely">"under {tones.unlikely_percent}%"</span>
    <span data-tone="shaky">"under {tones.safe_percent}%"</span>
    <span data-tone="safe">"better"</span>
  </div>
}

view WebOfReturns(web: Web) {
  <div class="web" style.--rows={web.rows}>
    <svg viewBox="0 0 100 {web.rows}" preserveAspectRatio="none" aria-hidden="true">
      for link in web.links key (link.from.id, link.to.id) {
        <path
          d={path(link)}
          data-link="{link.from.id}-{link.to.id}"
          data-tone={tones.of(link.from.id)}
        />
      }
    </svg>
    for spot in web.spots {
      <div
        class="spot"
        class.owner={not spot.is_business}
        style.--row={spot.row}
        style.width="{column_width}%"
      >
        <Tile id={spot.id}/>
      </div>
    }
  </div>
}

// A link curves across to an owner, or drops straight down to another business.
fn path(link: Link) -> Text {
  (from, to) = (link.from.row + 0.5, link.to.row + 0.5)
  if link.to.is_business { return "M {column_width / 2} {from} V {to}" }
  "M {column_width} {from} C 51 {from} 49 {to} {100 - column_width} {to}"
}
