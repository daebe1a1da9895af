// Pictures on the page itself, drawn in SVG.
import colors { Color }
import ./picture { Mark, picture_height, picture_width }

pub view Still(marks: [Mark], tint: Color) {
  <svg class="still" viewBox="0 0 {picture_width} {picture_height}" aria-hidden="true">
    <Ground tint={tint}/>
    <Marks marks={marks}/>
  </svg>
}

pub view Ground(tint: Color) {
  <rect width={picture_width} height={picture_height} fill="{tint}"/>
}

pub view Marks(marks: [Mark]) {
  for i, mark in marks key i {
    if mark.stroke_width() is some(width) {
      <path d={mark.path()} fill="none" stroke={mark.paint.color} stroke-width={width}/>
    } else {
      <path d={mark.path()} fill={mark.paint.color}/>
    }
  }
}
