// The marks that the chart is drawn with. They're placed by percentages and are ordinary elements,
// so their words keep their size and wrap on a narrow screen.
import ../rules/period { Day, Period }
import ./commentary { Note }
import ./scale { Scale }

pub view Axis(scale: Scale, today: Day) {
  <div aria-hidden="true">
    for tick in scale.ticks() {
      <div class="tick" class.year={tick.is_year} style.left="{scale.percent(tick.day)}%">
        <span>{tick.label}</span>
      </div>
    }
    <div class="today" style.left="{scale.percent(today)}%"><span>"Today"</span></div>
  </div>
}

// A caption starts where its bar does, unless it would then run off the chart.
pub view Caption(scale: Scale, period: Period, children: view()) {
  extent = scale.extent(period) else return

  <div class="caption">
    <span style.flex-basis="{extent.left}%"></span>
    <p>children()</p>
  </div>
}

pub view Bar(scale: Scale, period: Period, is_exclusive: Bool, ...div) {
  extent = scale.extent(period) else return
  <div
    class="bar"
    class.solid={is_exclusive}
    class.cut-start={period.first < scale.shown.first}
    class.cut-end={period.last > scale.shown.last}
    style.left="{extent.left}%"
    style.width="{extent.width}%"
    ...
  ></div>
}

// A tint over some days, as tall as whatever it's in.
pub view Band(scale: Scale, period: Period, ...div) {
  extent = scale.extent(period) else return
  <div class="band" style.left="{extent.left}%" style.width="{extent.width}%" ...></div>
}

// A note hangs from a leader line, and is written toward the side that has more room.
pub view Annotation(scale: Scale, note: Note) {
  across = scale.percent(note.day).clamp(0.0, 100.0)

  if across <= 55.0 {
    <p class="note rightward" style.margin-left="{across}%">{note.text}</p>
  } else {
    <p class="note leftward" style.margin-right="{100.0 - across}%">{note.text}</p>
  }
}

pub view Legend() {
  <ul class="legend" aria-label="Key">
    <li><span class="swatch solid"></span>"Exclusive"</li>
    <li><span class="swatch"></span>"Non-exclusive"</li>
    <li><span class="swatch clash"></span>"Clash"</li>
  </ul>
}
