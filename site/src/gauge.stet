// How hard one line, or a whole pipe, is working.
import icons { Icon }
import ../../share/readings { Reading }
import ../../share/strain { close_percent }
import ../../share/units { position_text, weight_text }

pub view Gauge(reading: Reading) {
  <div class="gauge strain-{reading.strain().name}" class.whole={reading.line is none}>
    <small>
      if reading.line is some(line) {
        "Line {line.number} · {position_text(line.position)}"
      } else {
        "Whole pipe"
      }
    </small>
    <b>
      match reading.strain() {
        :safe => {}
        :close => <Icon name={icons.triangle_alert}/>
        :over => <Icon name={icons.octagon_x}/>
      }
      {weight_text(reading.load)}
    </b>
    <Bar reading={reading}/>
    <small>
      if reading.limit == 0 {
        "Out of service"
      } else {
        "{reading.percent_text()} of {weight_text(reading.limit.units)}"
      }
    </small>
    if reading.line is none { <small>{reading.margin_text()}</small> }
  </div>
}

// The tick is where an engineer's signature starts to be needed.
pub view Bar(reading: Reading) {
  <span class="bar strain-{reading.strain().name}" aria-hidden="true">
    <span class="fill" style.width="{min(reading.percent() else 100, 100)}%"></span>
    <span class="tick" style.left="{close_percent}%"></span>
  </span>
}

// A bar and its percentage, for a table's cell.
pub view Usage(reading: Reading) {
  <span class="usage"><Bar reading={reading}/><span>{reading.percent_text()}</span></span>
}
