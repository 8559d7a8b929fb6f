// Draws clearance along the length of a routine.
import ../../share/counts
import ../../share/counts { Span }
import ../../src/progress { Progress }
import ../../src/routines { Outline }
import ../../src/shots { ChartRow }
import ./shading { Shade }

// The whole cast, a dancer to a line, with a frame around the stretch.
pub view Chart(routine: Outline, rows: [ChartRow], stretch: Span?) {
  <div class="chart">
    <Ruler routine={routine}/>
    for row in rows {
      <a
        class="dancer"
        class.performs={row.is_in_stretch}
        href="/routines/{routine.id}/dancers/{row.id}"
      >
        <span>{row.name}</span>
        if row.is_out { <span class="badge warning">"Out"</span> }
      </a>
      <div class.faded={row.is_out or (stretch is not none and not row.is_in_stretch)}>
        <Track shown={row.progress} length={routine.length}/>
      </div>
    }
    if stretch is some(span) {
      <div class="overlay"><Bar class="frame" span={span} length={routine.length}/></div>
    }
  </div>
}

pub view Track(shown: Progress, length: Int) {
  live cleared = if shown.cleared.is_empty() { "no counts" } else { counts.describe(shown.cleared) }

  <div class="track not-cleared" role="img" aria-label="Cleared on {@cleared}">
    <ShadedBars spans={shown.cleared} shade={:cleared} length={length}/>
    <ShadedBars spans={shown.changed} shade={:changed} length={length}/>
  </div>
}

view ShadedBars(spans: [Span], shade: Shade, length: Int) {
  for span in spans key span.first {
    <Bar
      class={shade.class}
      span={span}
      length={length}
      data-tip="{shade.label}: {span.numbers()}"
    />
  }
}

view Ruler(routine: Outline) {
  <div class="ruler">
    for placed in routine.sections {
      <Bar
        class="section"
        span={placed.span}
        length={routine.length}
        data-tip="{placed.section.name}: {placed.span.numbers()}"
      >
        {placed.section.name}
      </Bar>
    }
  </div>
  <div class="ruler" aria-hidden="true">
    for span in intervals(routine.length, routine.details.phrase_length) key span.first {
      <Bar class="tick" span={span} length={routine.length}>{span.first}</Bar>
    }
  </div>
}

// Divides a routine into at most eight parts, which begin a whole number of phrases apart.
fn intervals(length: Int, phrase_length: Int) -> List<Span> {
  step = length.ceil_div(8 * phrase_length) * phrase_length
  List.filled_by(length.ceil_div(step), i => Span(i * step + 1, min((i + 1) * step, length)))
}

expect intervals(100, 8).map(span => span.first) == [1, 17, 33, 49, 65, 81, 97]

view Bar(span: Span, length: Int, children: view(), ...div) {
  <div
    class="bar"
    style.left="{percent(span.first - 1, length)}%"
    style.width="{percent(span.length(), length)}%"
    ...
  >
    children()
  </div>
}

fn percent(part: Int, whole: Int) -> F64 { 100.0 * F64(part) / F64(whole) }
