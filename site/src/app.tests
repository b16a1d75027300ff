// How the page finds its GPU. Its other tests are in page_tests/, with a file for each subject.
import test_tabs { open_tab, wait }
import ./page_tests/helpers { is_green, left_spruce, look, open_forest, twin }
import ./world_helpers { pixel_of }

with test_tabs

test "the forest comes back after the browser takes its GPU away" {
  set_time_limit(480s)
  (tab, world) = (open_forest(), twin())
  tab.lose_gpu(missing_for: 1s)
  wait(3s)
  expect is_green(look(tab, [pixel_of(world, left_spruce(world), 0.6)])[0])
}

test "a browser with no GPU is told what the page needs" {
  set_time_limit(480s)
  tab = open_tab("/")
  wait(50ms)
  expect tab.is_visible("This page needs WebGPU.")
}
