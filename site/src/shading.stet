// How a dancer's counts are colored, on every screen that draws them.
import ../../share/counts
import ../../src/progress { Progress }

pub table Shade | label: Str      | class: Literal {
  cleared       | "Cleared"       | "cleared"
  changed       | "Steps changed" | "changed"
  not_cleared   | "Not cleared"   | "not-cleared"
}

pub fn of(shown: Progress, count: Int) -> Shade {
  if counts.covers(shown.cleared, count) { return :cleared }
  if counts.covers(shown.changed, count) { :changed } else { :not_cleared }
}

pub view Legend(has_requests: Bool = false) {
  <p class="legend">
    for shade in Shade.all {
      <span><i class="swatch {shade.class}"></i>{shade.label}</span>
    }
    if has_requests { <span><i class="swatch asked"></i>"Waiting"</span> }
  </p>
}
