// What's kept as it was while a sheet is held, so that the game can't shift the desk under it.
import page
import ./stage { Layout }

// The two heights change with their words. The bubble would push the desk, and the panel would
// change how far the page can be scrolled, or bring a scroll bar.
pub data Pin { layout: Layout, bubble_height: F64, panel_height: F64 }

pub fn Pin.now() -> Pin {
  Pin {
    layout: stage.layout,
    bubble_height: height_of(".speech"),
    panel_height: height_of("aside"),
  }
}

fn height_of(selector: Str) -> F64 { page.rect(selector)?.height else panic("no {selector}") }
