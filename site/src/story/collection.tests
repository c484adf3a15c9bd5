test "no scene is in the scrapbook twice" {
  clippings = Paper.all.flat_map(clippings_about)
  expect Set.of(clippings.map(clipping => clipping.scene.caption)).size == clippings.size
}
