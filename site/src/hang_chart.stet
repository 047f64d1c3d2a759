// One pipe, with the load on each of its lines and the pieces that hang from it.
import icons { Icon }
import ../../share/loads
import ../../share/loads { Hang, Kind, Piece }
import ../../share/readings
import ../../share/strain
import ../../share/units { position_text, weight_text }
import ./elevation { Elevation }
import ./gauge { Gauge }
import ./scale { Scale }

pub view HangChart(hang: Hang, scale: Scale, may_change: Bool, on.edit: Text) {
  var chosen_id = ""
  live gauges = readings.of_hang(hang)
  live tiers = assign_tiers(hang.pieces, scale)

  <article class="card stack" id="pipe-{hang.pipe_id}" aria-label={hang.pipe.name}>
    <Heading hang={hang}/>
    <Elevation pipe={hang.pipe} scale={scale}>
      view label(i, _) {
        if @gauges.get(i) is some(reading) { <Gauge reading={reading}/> }
      }
      <div class="pieces" style.--tiers="{(@tiers.values().max() else 0) + 1}">
        for piece in hang.pieces {
          <PieceButton
            piece={piece}
            style.left="{scale.across(piece.position)}%"
            style.--tier="{@tiers.get(piece.id) else 0}"
            aria-pressed={piece.id == @chosen_id}
            on.click={@chosen_id = piece.id}
          />
        }
      </div>
    </Elevation>
    if hang.pieces.first_where(it => it.id == @chosen_id) is some(piece) {
      <div class="chosen row">
        <Shares hang={hang} piece={piece}/>
        if may_change {
          <button class="small" aria-label="Edit {piece.name}" on.click={on.edit(piece.id)}>
            "Edit"
          </button>
        }
      </div>
    }
  </article>
}

view Heading(hang: Hang) {
  <div class="row">
    <h2>{hang.pipe.name}</h2>
    match strain.of_plan([hang]) {
      :safe => {}
      :close => <span class="badge warning">"Close to a limit"</span>
      :over => <span class="badge danger">"Over a limit"</span>
    }
    <span class="muted end">
      "{hang.pieces.size.with_noun("piece", "pieces")}, {weight_text(hang.weight())}"
    </span>
  </div>
}

view PieceButton(piece: Piece, ...button) {
  live summary =
    "{piece.name}, {weight_text(piece.weight.units)} at {position_text(piece.position)}"

  <button
    class="plain piece kind-{piece.kind.name}"
    style.width="{piece_width}%"
    aria-label={@summary}
    data-tip="{@summary}"
    ...
  >
    <span class="body"><Icon name={kind_icon(piece.kind)}/></span>
    <b>{weight_text(piece.weight.units)}</b>
    <small>{piece.name}</small>
  </button>
}

view Shares(hang: Hang, piece: Piece) {
  live shares = loads.split(hang.pipe, piece)

  <p>
    <b>{piece.name}</b>
    " at {position_text(piece.position)} puts {weight_text(@shares.first)} on line {@shares.index + 1}"
    " and {weight_text(@shares.second)} on line {@shares.index + 2}."
  </p>
}

table kind_icon(kind: Kind) -> icons.Drawing {
  :light   => icons.lamp_ceiling
  :scenery => icons.castle
  :drape   => icons.blinds
  :sound   => icons.speaker
  :video   => icons.projector
}

// As a percentage of the drawing's width.
const piece_width = 8.0

// Each piece is drawn on the highest tier where it doesn't cover another. Returns those by its id.
fn assign_tiers(pieces: [Piece], scale: Scale) -> Map<Text, Int> {
  var tiers = Map<Text, Int>(), free_from = List<F64>()
  for piece in pieces.sorted_by(it => it.position) {
    x = scale.across(piece.position)
    tier = free_from.find_where(from => from <= x) else free_from.size
    if tier == free_from.size { free_from.push(0.0) }
    free_from[tier] = x + piece_width
    tiers[piece.id] = tier
  }

  tiers
}
