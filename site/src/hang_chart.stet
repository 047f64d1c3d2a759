// One pipe, with the load on each of its lines and the pieces that hang from it.
import calls { Edit }
import icons { Icon }
import locale
import ../../share/loads
import ../../share/loads { Hang, Kind, Piece }
import ../../share/readings
import ../../share/spreading
import ../../share/strain
import ../../share/units { meters_text, position_text, weight_text }
import ../../share/words { isolated }
import ../../src/pieces
import ../../src/shows { Overview }
import ./elevation { Elevation }
import ./gauge { Gauge }
import ./preview { canceling }
import ./scale { Scale }
import ./sliding { Move, slider }
import ./tiers { Extent, assign_tiers }

pub view HangChart(show: Overview, saved: Hang, scale: Scale, on.edit: Text) {
  var chosen_id = ""
  live may_change = show.allowed.has(:draft)
  live slide = slider(saved, @may_change)
  live is_trying = @slide.move is not none
  live tiers = tiers_of(@slide.at_rest, scale)

  <article
    class="card stack"
    class.movable={@may_change}
    id="pipe-{saved.pipe_id}"
    aria-label={saved.pipe.name}
  >
    <Drawing hang={@slide.hang} scale={scale} tiers={@tiers} class.on-screen={@is_trying}>
      view hung(piece) {
        <PieceButton
          piece={piece}
          scale={scale}
          tiers={@tiers}
          aria-pressed={piece.id == @chosen_id}
          on.click={@chosen_id = piece.id}
          on.pointerdown={@slide.grab(piece, event.client_x)}
          on.pointermove={@slide.drag(event.client_x, scale.meters_in(piece_width) / event.width)}
          on.pointerup={@slide.let_go()}
          on.pointercancel={@slide.let_go()}
          on.keydown.left.prevent={@slide.nudge(piece, -1)}
          on.keydown.right.prevent={@slide.nudge(piece, 1)}
        />
      }
    </Drawing>

    // A printout carries the signatures, so it only ever draws what's saved.
    if @is_trying {
      saved_tiers = tiers_of(saved.pieces, scale)
      <Drawing hang={saved} scale={scale} tiers={saved_tiers} class="on-paper">
        view hung(piece) {
          <PieceButton piece={piece} scale={scale} tiers={saved_tiers}/>
        }
      </Drawing>
    }
    <Checklist hang={saved}/>
    if @slide.move is some(move) {
      <UnsavedMove show={show} move={move} on.end={@slide.put_back()}/>
    } else if saved.pieces.first_where(it => it.id == @chosen_id) is some(piece) {
      <div class="chosen row on-screen">
        <Shares hang={saved} piece={piece}/>
        if @may_change {
          <button class="small" aria-label="Edit {piece.name}" on.click={on.edit(piece.id)}>
            "Edit"
          </button>
        }
      </div>
    }
  </article>
}

view Drawing(hang: Hang, scale: Scale, tiers: Map<Text, Tier>, hung: view(Piece), ...div) {
  live gauges = readings.of_hang(hang)

  <div class="stack" ...>
    <Heading hang={hang}/>
    if readings.of_whole(hang) is some(whole) { <Gauge reading={whole}/> }
    <Elevation pipe={hang.pipe} scale={scale}>
      view label(i, _) {
        if @gauges.get(i) is some(reading) { <Gauge reading={reading}/> }
      }
      <div class="pieces">
        for piece in hang.pieces { hung(piece) }
      </div>
    </Elevation>
  </div>
}

// Paper has no tooltips, so a printout lists where each piece goes.
view Checklist(hang: Hang) {
  <ul class="checklist on-paper">
    for piece in hang.pieces.sorted_by(it => it.position) { <li>{summary(piece)}</li> }
  </ul>
}

fn summary(piece: Piece) -> Text {
  width = if piece.width > 0 { ", {meters_text(piece.width)} wide," } else { "" }
  "{isolated(piece.name)}, {weight_text(piece.weight.units)}{width} at {position_text(piece.position)}"
}

view UnsavedMove(show: Overview, move: Move, on.end) {
  fn save() {
    _ = await Server.pieces.update(show.id, move.from.id, Edit.of(move.from.entry, move.entry()))
    await on.end()
  }

  <div class="chosen unsaved row on-screen">
    <p role="status">
      <b>"Not saved. "</b>
      "You're trying {isolated(move.from.entry.name)} at {position_text(move.to)}. "
      {canceling(show) else ""}
    </p>
    <button class="small primary" on.click={await save()}>"Move it here"</button>
    <button class="small" on.click={on.end()}>"Put it back"</button>
  </div>
}

view Heading(hang: Hang) {
  <div class="row">
    <h2>{hang.pipe.name}</h2>
    match strain.of_plan([hang]) {
      :safe => {}
      :close => <span class="badge warning">"Close to a limit"</span>
      :over => <span class="badge danger">"Over a limit"</span>
    }
    <span class="muted end">
      "{hang.pieces.size.with_noun("piece", "pieces")}, {weight_text(hang.weight())}"
    </span>
  </div>
}

view PieceButton(piece: Piece, scale: Scale, tiers: Map<Text, Tier>, ...button) {
  live tier: Tier = tiers.get(piece.id) else Tier {}
  live middle = scale.across(piece.position)
  live extent = scale.extent(piece)
  live usual_label = label_of(piece, scale, :usual)
  live phone_label = label_of(piece, scale, :phone)
  live left = @middle - piece_width / 2.0

  <div class="place" style.--usual-tier="{@tier.usual}" style.--phone-tier="{@tier.on_phone}">
    <span class="wire" style.left="{@extent.left}%" style.width="{@extent.width()}%"></span>
    <button
      class="plain piece kind-{piece.kind.name}"
      style.left="{@middle}%"
      style.width="{piece_width}%"
      aria-label={summary(piece)}
      data-tip="{summary(piece)}"
      ...
    >
      if piece.width > 0 {
        <span class="breadth" style.--breadth="{@extent.width()}"></span>
      }
      <span class="body"><Icon name={kind_icon(piece.kind)}/></span>
      <span
        class="caption"
        style.--usual-width="{@usual_label.width()}"
        style.--usual-left="{@usual_label.left - @left}"
        style.--phone-width="{@phone_label.width()}"
        style.--phone-left="{@phone_label.left - @left}"
      >
        <b>{weight_text(piece.weight.units)}</b>
        <small>{piece.name}</small>
      </span>
    </button>
  </div>
}

view Shares(hang: Hang, piece: Piece) {
  live shares =
    shares_by_line(hang, piece).map(((line, grams)) => "{weight_text(grams)} on line {line + 1}")

  <p>
    <b>{isolated(piece.name)}</b>
    " at {position_text(piece.position)} puts {locale.list(@shares)}."
  </p>
}

// A point has a share for each of its two neighbors, and a wide piece for each line that it loads.
fn shares_by_line(hang: Hang, piece: Piece) -> List<(Int, Int)> {
  if piece.width == 0 {
    loads.Split { index, first, second } = loads.split(hang.pipe, piece)
    return [(index, first), (index + 1, second)]
  }

  var shares = List<(Int, Int)>()
  for line, grams in spreading.spread(hang.pipe, piece) {
    if grams > 0 { shares.push((line, grams)) }
  }

  shares
}

table kind_icon(kind: Kind) -> icons.Drawing {
  :light   => icons.lamp_ceiling
  :scenery => icons.castle
  :drape   => icons.blinds
  :sound   => icons.speaker
  :video   => icons.projector
}

// As a percentage of the drawing's width.
const piece_width = 8.0

// The pieces are stacked for the narrowest drawing of each kind, whose width is in rem. What fits
// that fits any that's wider. A label takes at least a percentage of it, to leave room for a name.
table Layout | drawing_width: F64 | least_label: F64 {
  usual      | 32.0               | 8.0
  phone      | 14.5               | 22.0
}

// In rem. It's more than a weight's characters average in a wide font, such as Verdana's bold.
const character_width = 0.46

// The part of the drawing that's kept for a piece's weight and name. Only a name may be cut short.
fn label_of(piece: Piece, scale: Scale, layout: Layout) -> Extent {
  for_weight = character_width * F64(weight_text(piece.weight.units).size)
  width = max(layout.least_label, 100.0 * for_weight / layout.drawing_width)
  Extent.around(scale.across(piece.position), width)
}

// How many rows down a piece is drawn.
data Tier { usual: Int = 0, on_phone: Int = 0 }

// Each piece is drawn on the highest tier where it doesn't cover another. Returns those by its id.
fn tiers_of(pieces: [Piece], scale: Scale) -> Map<Text, Tier> {
  usual = assign_tiers(pieces.map(piece => room_for(piece, scale, :usual)))
  on_phone = assign_tiers(pieces.map(piece => room_for(piece, scale, :phone)))
  var tiers = Map<Text, Tier>()
  for i, piece in pieces {
    tiers[piece.id] = Tier { usual: usual[i], on_phone: on_phone[i] }
  }

  tiers
}

fn room_for(piece: Piece, scale: Scale, layout: Layout) -> Extent {
  label_of(piece, scale, layout).including(scale.extent(piece))
}
