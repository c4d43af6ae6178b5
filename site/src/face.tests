import ./helpers { path }

test "a cut's twin is as far to the other side of the pumpkin's middle" {
  expect with_mirror_images(path([(300, 200), (0, 250)]))
    == path([(300, 200), (0, 250)]) + path([(330, 200), (630, 250)])
}
