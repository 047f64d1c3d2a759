// One show's plan: what hangs where, what that does to each line, and who has signed.
import ../../share/loads
import ../../share/readings
import ../../share/units { weight_text }
import ../../src/shows { Overview }
import ./hang_chart { HangChart }
import ./layout { Shell }
import ./overhead { Overhead }
import ./scale { Scale }
import ./sign_off { SignOff }
import ./status { dates_text }

view ShowScreen(id: Text) at "/shows/{id}" in Shell {
  live show = await Server.shows.overview(id)
  live booking = @show.booking

  <title>{@booking.title}</title>
  <header>
    <hgroup>
      <h1>{@booking.title}</h1>
      <p>
        "{@booking.company} · {dates_text(@booking.load_in, @booking.load_out)} · Revision {@show.revision}"
      </p>
    </hgroup>
  </header>
  <div class="show">
    <aside><SignOff show={@show}/></aside>
    <div class="plan stack">
      if @show.hangs.is_empty() {
        <p class="empty">"Nothing has been hung yet. Each line's load will be drawn here."</p>
      } else {
        <Totals show={@show}/>
        <Drawings show={@show}/>
      }
    </div>
  </div>
}

view Totals(show: Overview) {
  live lines = readings.of_plan(show.hangs)

  <dl class="stats">
    <div>
      <dt>"Weight hung"</dt>
      <dd>{weight_text(loads.total_weight(show.hangs))}</dd>
      <dd>"in {show.hangs.sum(hang => hang.pieces.size).with_noun("piece", "pieces")}"</dd>
    </div>
    <div>
      <dt>"Load on the lines"</dt>
      <dd>{weight_text(@lines.sum(it => it.load))}</dd>
      <dd>"across {@lines.count(it => it.load > 0).with_noun("line", "lines")}"</dd>
    </div>
    if readings.tightest(show.hangs) is some(tightest) {
      <div class="strain-{tightest.strain().name}">
        <dt>"Tightest line"</dt>
        <dd class="tightest">{tightest.percent_text()}</dd>
        <dd>{tightest.title()}</dd>
      </div>
    }
  </dl>
}

view Drawings(show: Overview) {
  live scale = Scale(show.hangs.map(hang => hang.pipe))

  <Overhead hangs={show.hangs} scale={@scale}/>
  for hang in show.hangs { <HangChart hang={hang} scale={@scale}/> }
}
