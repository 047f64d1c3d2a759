// A pipe as the audience would see it, hanging from its lines.
import ../../share/pipe { Line, Pipe }
import ./scale { Scale }

// Lines may be too close together to label in place. So the labels are spread evenly along the top,
// and each line runs from its label, over a block, and down to where it really holds the pipe.
// `children` is drawn under the pipe.
pub view Elevation(pipe: Pipe, scale: Scale, label: view(Size, Line), children: view()) {
  <div class="frame" style.--lines="{pipe.lines.size}">
    <div class="elevation" dir="ltr">
      <ol aria-label="Lines of {pipe.name}">
        for i, line in pipe.lines key i { <li>label(i, line)</li> }
      </ol>
      <Cables pipe={pipe} scale={scale}/>
      children()
    </div>
  </div>
}

view Cables(pipe: Pipe, scale: Scale) {
  live start = scale.across(pipe.first_position()) - 1.5
  live end = scale.across(pipe.last_position()) + 1.5

  <svg width="100%" height="64" aria-hidden="true">
    <line class="center" x1="50%" y1="30" x2="50%" y2="64"/>
    for i, line in pipe.lines key i {
      label_x = (F64(i) + 0.5) * 100.0 / F64(pipe.lines.size)
      x = scale.across(line.position)
      <line class="lead" x1="{label_x}%" y1="0" x2="{x}%" y2="24"/>
      <line class="cable" x1="{x}%" y1="24" x2="{x}%" y2="60"/>
      <circle cx="{x}%" cy="24" r="4"/>
      <text x="{x}%" y="14">"{i + 1}"</text>
    }
    <line class="pipe" x1="{@start}%" y1="61" x2="{@end}%" y2="61"/>
  </svg>
}
