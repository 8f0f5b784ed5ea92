import test_tabs { open_tab }
import ./looking { brightness, color, is_red, look_after, open_stall }

with test_tabs

test "the awning is striped, and the lanterns are lit when the sky goes dark" {
  set_time_limit(120s)
  tab = open_stall()
  expect is_red(color(tab, 6, -2.2)) and brightness(color(tab, 6.7, -2.2)) > 190
  expect brightness(color(tab, 6, -3)) > 140
  unlit = color(tab, 6, -1.06)
  look_after(tab, 34s)
  expect brightness(color(tab, 6, -3)) < 80
  expect brightness(color(tab, 6, -1.06)) > brightness(unlit) + 40
}

test "a browser that has no GPU is told so" {
  expect open_tab("/").is_visible("This page needs WebGPU.")
}
