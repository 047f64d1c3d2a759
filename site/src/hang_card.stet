// One pipe's card on a show's screen, where a piece can be chosen or tried somewhere else.
import ../../share/loads { Hang }
import ../../src/shows { Overview }
import ./checklist { Checklist }
import ./chosen_piece { Shares, UnsavedMove }
import ./hang_chart { HangChart, PieceButton }
import ./piece_labels { piece_width, tiers_of }
import ./scale { Scale }
import ./sliding { slider }

pub view HangCard(show: Overview, saved: Hang, scale: Scale, on.edit: Text) {
  var chosen_id = ""
  live may_change = show.allowed.has(:draft)
  live slide = slider(saved, @may_change)
  live is_trying = @slide.move is not none
  live tiers = tiers_of(@slide.at_rest, scale)

  <article
    class="card stack"
    class.movable={@may_change}
    class.trying={@is_trying}
    id="pipe-{saved.pipe_id}"
    aria-label={saved.pipe.name}
  >
    <HangChart hang={@slide.hang} scale={scale} tiers={@tiers} class.on-screen={@is_trying}>
      view hung(piece) {
        <PieceButton
          piece={piece}
          scale={scale}
          tiers={@tiers}
          aria-pressed={piece.id == @chosen_id}
          on.click={@chosen_id = piece.id}
          on.pointerdown={@slide.grab(piece, event.client_x)}
          on.pointermove={@slide.drag(event.client_x, scale.meters_in(piece_width) / event.width)}
          on.pointerup={@slide.let_go()}
          on.pointercancel={@slide.let_go()}
          on.keydown.left.prevent={@slide.nudge(piece, -1)}
          on.keydown.right.prevent={@slide.nudge(piece, 1)}
        />
      }
    </HangChart>

    // A printout carries the signatures, so it only ever draws what's saved.
    if @is_trying {
      saved_tiers = tiers_of(saved.pieces, scale)
      <HangChart hang={saved} scale={scale} tiers={saved_tiers} class="on-paper">
        view hung(piece) {
          <PieceButton piece={piece} scale={scale} tiers={saved_tiers}/>
        }
      </HangChart>
    }
    <Checklist hang={saved}/>
    if @slide.move is some(move) {
      <UnsavedMove show={show} move={move} on.end={@slide.put_back()}/>
    } else if saved.pieces.first_where(it => it.id == @chosen_id) is some(piece) {
      <Shares hang={saved} piece={piece} may_change={@may_change} on.edit={on.edit(piece.id)}/>
    }
  </article>
}
