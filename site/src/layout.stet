// What the page has to know of its own layout, where the styles can't work it out.
import browser

// The width at which the page goes to one column. A media query can't use a variable, so it's also
// written in style.css, app.css, chart.css, hopscotch.css and wishes.css. Change all six together.
const one_column = "(max-width: 63rem)"

pub var has_one_column = Window.matches_media(one_column)

task follow_width {
  loop {
    await Window.wait_for(["resize"])
    @has_one_column = Window.matches_media(one_column)
  }
}

// In one column the dock of tricks scrolls up with the chart's end. It's high once its middle is
// above the window's, and the styles then move the notices out of its way.
pub var is_dock_high = false

pub fn follow_dock(dock: HTMLElement) {
  await until @has_one_column

  // The margins leave the window's top half and far above it, so that a dock which has scrolled off
  // the top still counts as high. 9999px stands for "however far".
  IntersectionObserver(note_dock, root_margin: "9999px 0px -50% 0px", threshold: 0.5).observe(dock)
}

fn note_dock(changes: [IntersectionObserverEntry]) {
  for change in changes { @is_dock_high = change.intersection_ratio >= 0.5 }
}
