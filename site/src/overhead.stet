// The whole plan at a glance, as if from above, with the audience at the bottom.
import ../../share/loads { Hang }
import ../../share/readings
import ../../share/units { weight_text }
import ./scale { Scale }

pub view Overhead(hangs: List<Hang>, scale: Scale) {
  <figure class="overhead dark" dir="ltr" aria-label="The loads from above">
    <p class="edge">"Upstage"</p>
    for hang in hangs.reversed() { <PipeRow hang={hang} scale={scale}/> }
    <p class="edge front">
      <span>"Stage right"</span><span>"Audience"</span><span>"Stage left"</span>
    </p>
  </figure>
}

view PipeRow(hang: Hang, scale: Scale) {
  live start = scale.across(hang.pipe.first_position())
  live end = scale.across(hang.pipe.last_position())

  <a href="#pipe-{hang.pipe_id}">{hang.pipe.name}</a>
  <div class="track">
    <span class="pipe" style.left="{@start}%" style.width="{@end - @start}%"></span>
    for piece in hang.pieces {
      <span class="dot" style.left="{scale.across(piece.position)}%"></span>
    }
    for i, reading in readings.of_hang(hang) key i {
      <span
        class="pill strain-{reading.strain().name}"
        style.left="{scale.across(hang.pipe.lines[i].position)}%"
        data-tip="{reading.title()}: {weight_text(reading.load)}, {reading.margin_text()}"
      >
        {reading.percent_text()}
      </span>
    }
  </div>
}
