// Several wishes that wait for the same frame.
import shading { vec2 }
import test_tabs { wait }
import ./helpers {
  add_walkways, canopy, counts, drag, east_to_west, has_prop_at, lift, move_to, north_to_south,
  open_square, pixel_of, press, press_at, put_back_best, slide, standing, stands_at, try_layout,
  within_one_frame,
}

with test_tabs

test "a slider that goes down and up again within one frame packs nothing away" {
  set_time_limit(720s)
  tab = open_square()
  slide(tab, "Showers", 0)
  drag(tab, vec2(51.7, 13), vec2(12, 20))
  within_one_frame(tab, () => {
    tab.type("Stalls", "2")
    tab.type("Stalls", "6")
  })

  expect stands_at(tab, vec2(12, 20), canopy)
}

test "a walkway that's turned and dragged within one frame is dragged first, and turns add up" {
  set_time_limit(720s)
  tab = open_square()
  slide(tab, "Showers", 0)
  add_walkways(tab, [vec2(20, 30)])
  within_one_frame(tab, () => {
    press(tab, "r", 3)
    drag(tab, vec2(20, 30), vec2(20, 40))
  })

  // It stopped at the quay while it still ran north to south, and was turned there.
  expect stands_at(tab, vec2(20, 36), east_to_west)
}

test "a change that's made in the same frame as Stop or Run isn't lost" {
  set_time_limit(720s)
  tab = open_square()
  tab.click("Run a trial")
  wait(1s)
  within_one_frame(tab, () => {
    tab.click("Stop")
    tab.type("Walkways", "1")
    tab.click("Run a trial")
  })

  expect tab.value("Walkways") == "1" and counts(tab)[0] == 0
}

test "putting back the best undoes what came before it in the same frame, and not what came after" {
  set_time_limit(2880s)
  tab = open_square()
  slide(tab, "Showers", 0)
  slide(tab, "Walkways", 1)
  _ = try_layout(tab)
  slide(tab, "Stalls", 7)
  within_one_frame(tab, () => {
    tab.click("Turn walkway")
    drag(tab, vec2(17.5, 27), vec2(12, 20))
    tab.type("Walkways", "0")
    put_back_best(tab)
  })

  expect stands_at(tab, vec2(17.5, 27), canopy) and stands_at(tab, vec2(48, 32.5), north_to_south)
  within_one_frame(tab, () => {
    drag(tab, vec2(39, 34), vec2(12, 20))
    put_back_best(tab)
    tab.click("Turn walkway")
  })

  expect stands_at(tab, vec2(12, 20), canopy) and stands_at(tab, vec2(48, 32.5), east_to_west)
  within_one_frame(tab, () => {
    put_back_best(tab)
    tab.type("Stalls", "2")
  })

  expect standing(tab) == ("2", "1") and not has_prop_at(tab, vec2(72.5, 24))

  // A finger that's still on a stall lets go of it.
  press_at(tab, pixel_of(tab, vec2(17.5, 27)), :finger)
  move_to(tab, pixel_of(tab, vec2(12, 20)), :finger)
  wait(40ms)
  put_back_best(tab)
  move_to(tab, pixel_of(tab, vec2(11, 20)), :finger)
  lift(tab, :finger)
  expect stands_at(tab, vec2(17.5, 27), canopy)
}

test "an extra stall that's dragged just before the best is put back stops short of the best's" {
  set_time_limit(2880s)
  tab = open_square()
  slide(tab, "Showers", 0)
  _ = try_layout(tab)
  slide(tab, "Stalls", 7)
  drag(tab, vec2(17.5, 27), vec2(12, 16))
  drag(tab, vec2(39, 34), vec2(17.5, 35))
  within_one_frame(tab, () => {
    drag(tab, vec2(17.5, 35), vec2(17.5, 26))
    put_back_best(tab)
  })

  // If it had got there and then stepped aside, it would be on the north side.
  expect has_prop_at(tab, vec2(17.5, 31.1)) and not has_prop_at(tab, vec2(17.5, 24.5))
  expect standing(tab) == ("7", "0") and not has_prop_at(tab, vec2(12, 16))
}
