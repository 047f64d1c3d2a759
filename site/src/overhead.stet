// The whole plan at a glance, as if from above, with the audience at the bottom.
import ../../share/loads { Hang }
import ../../share/readings
import ../../share/readings { Reading }
import ../../share/units { weight_text }
import ./scale { Scale }
import ./tiers { Extent, Fit, Tier, assign_for_each_fit, assign_tiers }

pub view Overhead(hangs: List<Hang>, scale: Scale) {
  <figure class="overhead dark" dir="ltr" aria-label="The loads from above">
    <p class="edge">"Upstage"</p>
    for hang in hangs.reversed() { <PipeRow hang={hang} scale={scale}/> }
    <p class="edge front">
      <span>"Stage right"</span><span>"Audience"</span><span>"Stage left"</span>
    </p>
  </figure>
}

// The percentages are above the pipe, the points are on it, and the wide pieces are below it.
view PipeRow(hang: Hang, scale: Scale) {
  live start = scale.across(hang.pipe.first_position())
  live end = scale.across(hang.pipe.last_position())

  <div class="name">
    <a href="#pipe-{hang.pipe_id}">{hang.pipe.name}</a>
    if readings.of_whole(hang) is some(whole) { <Pill reading={whole}/> }
  </div>
  <div>
    <Percentages hang={hang} scale={scale}/>
    <div class="track">
      <span class="pipe" style.left="{@start}%" style.width="{@end - @start}%"></span>
      for piece in hang.pieces if piece.width == 0 {
        <span class="dot" style.left="{scale.across(piece.position)}%"></span>
      }
    </div>
  </div>
  <Strips extents={hang.pieces.filter(it => it.width > 0).map(it => scale.extent(it))}/>
}

view Strips(extents: List<Extent>) {
  // The gap keeps two pieces that touch from looking like one.
  live tiers = assign_tiers(extents.map(it => Extent { ..it, right: it.right + 1.0 }))

  <div class="strips">
    for i, extent in extents key i {
      <span
        class="strip"
        style.margin-left="{extent.left}%"
        style.width="{extent.width()}%"
        style.--tier="{@tiers.get(i) else 0}"
      ></span>
    }
  </div>
}

// In rem.
table drawing_width(fit: Fit) -> F64 {
  :narrow => 16.0
  :roomy  => 34.0
}

view Percentages(hang: Hang, scale: Scale) {
  live lines = readings.of_hang(hang)
  live tiers = pill_tiers(hang, scale)

  <div
    class="percentages"
    style.--narrow-width="{drawing_width(:narrow)}"
    style.--roomy-width="{drawing_width(:roomy)}"
  >
    for i, reading in @lines key i {
      line = reading.line else continue
      tier = @tiers.get(i) else Tier {}
      <div
        class="line"
        style.--x="{scale.across(line.position)}"
        style.--pill-width="{pill_width(reading)}"
        style.--narrow-tier="{tier.narrow}"
        style.--roomy-tier="{tier.roomy}"
      >
        <Pill reading={reading}/>
        <span class="leader"></span>
      </div>
    }
  </div>
}

view Pill(reading: Reading) {
  <span
    class="pill strain-{reading.strain().name}"
    data-tip="{reading.title()}: {weight_text(reading.load)}, {reading.margin_text()}"
  >
    {reading.percent_text()}
  </span>
}

// In rem.
fn pill_width(reading: Reading) -> F64 { 0.7 + 0.5 * F64(reading.percent_text().size) }

fn pill_tiers(hang: Hang, scale: Scale) -> List<Tier> {
  lines = readings.of_hang(hang)
  assign_for_each_fit(lines.size, (i, fit) => {
    with_gap = (pill_width(lines[i]) + 0.1) * 100.0 / drawing_width(fit)
    Extent.around(scale.across(hang.pipe.lines[i].position), with_gap)
  })
}
