// Measures the rows of pixels that the heading and the bar leave free. Both bands end at the bar.
import page
import ./camera { Band }

// This starts where the heading's shade has faded out. The cards and the signs keep within it.
pub var below_heading: Band? = none

// This starts higher, just under the heading's counts. The camera fits the square into it.
pub var below_words: Band? = none

pub fn measure() {
  @below_words = none
  heading = page.rect("header") else return
  bar = page.rect(".controls") else return
  @below_heading = Band { top: F32(heading.height), bottom: F32(bar.y) }
  counts = page.rect("header dl") else return
  @below_words = Band { top: F32(counts.y + counts.height), bottom: F32(bar.y) }
}
