// Draws where the old site's pages go, in bands.
import ../flow { Ribbon, flow_map }
import ./work

// The drawing is 1100 wide, and its ribbons run between these.
const left_edge = 210
const right_edge = 890
const band_width = 10
const max_label_chars = 16

pub view MapScreen() {
  live drawn = flow_map(work.plan)
  live unit = if work.plan.has_visits() { "visits" } else { "pages" }

  <section class="map">
    <div class="row">
      <span class="eyebrow">"Old site"</span>
      <h2 class="headline">"Where the {@unit} go"</h2>
      <span class="eyebrow">"New site"</span>
    </div>
    <svg
      viewBox="0 0 1100 {@drawn.height}"
      role="group"
      aria-label="The old site's sections, joined to the new site's. All pages lists the same."
    >
      for at, ribbon in @drawn.ribbons key at { <RibbonShape ribbon={ribbon}/> }
      for band in @drawn.left {
        <g class="left">
          <rect x={left_edge - band_width} y={band.top} width={band_width} height={band.height}/>
          <text x={left_edge - 2 * band_width} y={band.top + band.height / 2.0} text-anchor="end">
            "{shortened(band.name)} " <tspan>{band.amount.with_commas()}</tspan>
          </text>
        </g>
      }
      for band in @drawn.right {
        <g class="right">
          <rect x={right_edge} y={band.top} width={band_width} height={band.height}/>
          <text x={right_edge + 2 * band_width} y={band.top + band.height / 2.0}>
            "{shortened(band.name)} " <tspan>{band.amount.with_commas()}</tspan>
          </text>
        </g>
      }
    </svg>
  </section>
}

view RibbonShape(ribbon: Ribbon) {
  live figure = "{ribbon.route.from} → {ribbon.route.to}: {ribbon.amount.with_commas()}"

  <path
    class="is-{ribbon.route.status.name}"
    d={outline(ribbon)}
    role="img"
    tabindex="0"
    aria-label={@figure}
    data-tip={@figure}
  />
}

fn shortened(name: Str) -> Text {
  if name.char_count() > max_label_chars {
    "{name.first_chars(max_label_chars - 1)}…"
  } else {
    name
  }
}

fn outline(ribbon: Ribbon) -> Text {
  middle = (left_edge + right_edge) / 2
  (from_top, to_top) = (ribbon.from_top.to_fixed(1), ribbon.to_top.to_fixed(1))
  from_bottom = (ribbon.from_top + ribbon.height).to_fixed(1)
  to_bottom = (ribbon.to_top + ribbon.height).to_fixed(1)
  "M{left_edge} {from_top} C{middle} {from_top} {middle} {to_top} {right_edge} {to_top} "
    + "V{to_bottom} C{middle} {to_bottom} {middle} {from_bottom} {left_edge} {from_bottom} Z"
}
