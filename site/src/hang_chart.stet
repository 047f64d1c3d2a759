// A drawing of one pipe, with the load on each of its lines and the pieces that hang from it.
import icons { Icon }
import ../../share/loads { Hang, Kind, Piece }
import ../../share/readings
import ../../share/strain
import ../../share/units { weight_text }
import ./checklist { summary }
import ./elevation { Elevation }
import ./gauge { Gauge }
import ./piece_labels { drawing_width, label_of, piece_width }
import ./scale { Scale }
import ./tiers { Tier }

pub view HangChart(hang: Hang, scale: Scale, tiers: Map<Text, Tier>, hung: view(Piece), ...div) {
  live gauges = readings.of_hang(hang)

  <div class="stack" ...>
    <Heading hang={hang}/>
    if readings.of_whole(hang) is some(whole) { <Gauge reading={whole}/> }
    <Elevation pipe={hang.pipe} scale={scale}>
      view label(i, _) {
        if @gauges.get(i) is some(reading) { <Gauge reading={reading}/> }
      }
      <div
        class="pieces"
        style.--narrow-width="{drawing_width(:narrow)}"
        style.--roomy-width="{drawing_width(:roomy)}"
      >
        for piece in hang.pieces { hung(piece) }
      </div>
    </Elevation>
  </div>
}

view Heading(hang: Hang) {
  <div class="row">
    <h2>{hang.pipe.name}</h2>
    match strain.of_plan([hang]) {
      :safe => {}
      :close => <span class="badge warning">"Close to a limit"</span>
      :over => <span class="badge danger">"Over a limit"</span>
    }
    <span class="muted end">
      "{hang.pieces.size.with_noun("piece", "pieces")}, {weight_text(hang.weight())}"
    </span>
  </div>
}

pub view PieceButton(piece: Piece, scale: Scale, tiers: Map<Text, Tier>, ...button) {
  live tier: Tier = tiers.get(piece.id) else Tier {}
  live middle = scale.across(piece.position)
  live extent = scale.extent(piece)
  live roomy_label = label_of(piece, scale, :roomy)
  live narrow_label = label_of(piece, scale, :narrow)
  live left = @middle - piece_width / 2.0

  <div class="place" style.--roomy-tier="{@tier.roomy}" style.--narrow-tier="{@tier.narrow}">
    <span class="wire" style.left="{@extent.left}%" style.width="{@extent.width()}%"></span>
    <button
      class="plain piece kind-{piece.kind.name}"
      style.left="{@middle}%"
      style.width="{piece_width}%"
      aria-label={summary(piece)}
      data-tip="{summary(piece)}"
      ...
    >
      if piece.width > 0 {
        <span class="breadth" style.--breadth="{@extent.width()}"></span>
      }
      <span class="body"><Icon name={kind_icon(piece.kind)}/></span>
      <span
        class="caption"
        style.--roomy-label-width="{@roomy_label.width()}"
        style.--roomy-label-left="{@roomy_label.left - @left}"
        style.--narrow-label-width="{@narrow_label.width()}"
        style.--narrow-label-left="{@narrow_label.left - @left}"
      >
        <b>{weight_text(piece.weight.units)}</b>
        <small>{piece.name}</small>
      </span>
    </button>
  </div>
}

table kind_icon(kind: Kind) -> icons.Drawing {
  :light   => icons.lamp_ceiling
  :scenery => icons.castle
  :drape   => icons.blinds
  :sound   => icons.speaker
  :video   => icons.projector
}
