// What the page has to know of its own layout, where the styles can't work it out.
import browser

// The width at which the styles go to one column.
const narrow = "(max-width: 63rem)"

pub var has_one_column = Window.matches_media(narrow)

task follow_width {
  loop {
    await Window.wait_for(["resize"])
    @has_one_column = Window.matches_media(narrow)
  }
}

// In one column the dock of tricks scrolls up with the chart's end. It's high once its middle is
// above the window's, and the styles then move the notices out of its way.
pub var is_dock_high = false

pub fn follow_dock(dock: HTMLElement) {
  await until @has_one_column
  IntersectionObserver(note_dock, root_margin: "9999px 0px -50% 0px", threshold: 0.5).observe(dock)
}

fn note_dock(changes: [IntersectionObserverEntry]) {
  for change in changes { @is_dock_high = change.intersection_ratio >= 0.5 }
}
