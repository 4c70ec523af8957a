// Which way the water runs on this screen.
import ./views/geography { Layout }

// The style sheets switch at the same width.
const narrow = "(max-width: 899px)"

pub var layout = measure()

fn measure() -> Layout {
  if Window.matches_media(narrow) { :tall } else { :wide }
}

task follow_window {
  loop {
    await Window.wait_for(["resize"])
    @layout = measure()
  }
}
