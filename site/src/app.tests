// Tests of the page as a whole. The rest are in page_tests/, by subject.
import shading { vec2 }
import test_tabs { css, open_tab, wait }
import ./engine
import ./page_tests/helpers {
  counts, drag, is_running, let_pass, number_in, open_square, pixel_of, shows_cloud,
  shows_first_stall,
}

with test_tabs

test "the counts on the page add up, and agree with the picture" {
  set_time_limit(720s)
  tab = open_square()
  expect tab.texts(css("header dt"))
    == ["landed", "in the square", "gone", "of them late", "umbrellas up", "guests"]
  [landed, present, gone, late, umbrellas, guests] = counts(tab) else panic("six")
  square = engine.start()
  figures = square.scene().figures
  expect landed == present + gone and present == figures.size
  expect figures.count(figure => figure.bloom == 1)
    <= umbrellas
    <= figures.count(figure => figure.bloom > 0)
  expect 0 < guests < umbrellas and late < gone / 2

  signs = tab.texts(css(".sign"))
  for k, name in ["Trams", "Old Town", "Station", "Offices", "Buses", "Petrel", "Fulmar"] {
    expect signs[k].starts_with(name)
  }

  numbers = signs.map(text => number_in(text))
  expect numbers[..5] == square.tally().exited and numbers[..5].sum() == gone
  expect numbers[5] + numbers[6] + landed == 3000
}

// The other tests find a place by the signs, so this one says where those should put it.
test "a window of 1040 by 630 opens on the whole waterfront, at ten pixels to the meter" {
  set_time_limit(720s)
  tab = open_square()
  expect pixel_of(tab, vec2(-4, -3)) == vec2(0, 0)
    and pixel_of(tab, vec2(100, 60)) == vec2(1040, 630)
}

// ## Without a GPU

test "a browser with no GPU is told what's missing" {
  tab = open_tab("/")
  expect tab.is_visible("This page needs a browser with WebGPU.")
}

test "a stall and a shower stay where they're dragged to, even if the GPU is lost" {
  set_time_limit(2880s)
  tab = open_square(is_drawn: true)
  drag(tab, vec2(18.5, 27), vec2(16, 18))
  drag(tab, engine.start().scene().showers[0].center, vec2(82, 33))
  tab.lose_gpu(missing_for: 1s)
  let_pass(tab, 5s)
  expect shows_first_stall(tab, vec2(15, 18)) and not shows_first_stall(tab, vec2(17.5, 27))
  expect shows_cloud(tab, vec2(82, 33))
}

test "the world carries on if the GPU goes and comes back while the tab is hidden" {
  set_time_limit(720s)
  tab = open_square()
  tab.set_frame_rate(10)
  tab.click("Play")
  tab.hide()
  tab.lose_gpu(missing_for: 1s)
  wait(10s)
  tab.show()
  expect is_running(tab)
}

test "whenever the GPU is lost and the tab is hidden, the square is drawn again afterward" {
  set_time_limit(720s)
  tab = open_square()
  tab.set_frame_rate(4)
  tab.click("Play")

  // Each bit hides the tab for a stretch: as the GPU goes, while it's missing, and as it returns.
  for hidden in 0..8 {
    for stretch in 0..3 {
      if (hidden >> stretch) % 2 == 1 { tab.hide() } else { tab.show() }
      if stretch == 0 { tab.lose_gpu(missing_for: 1s) }
      wait(900ms)
    }

    tab.show()
    wait(1s)
    expect is_running(tab)
  }

  tab.set_gpu_drawing(true)
  wait(250ms)
  expect shows_first_stall(tab, vec2(17.5, 27))
}
