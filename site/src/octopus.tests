import ./design { Item, Spot }

test "an object in the far corner is out of reach, until the head moves toward it" {
  items: List<Item> = [Item { kind: :key, spot: Spot { x: 800, y: 840 } }]
  scene = Scene { frame: :plate, name: "", items }
  expect Octopus(scene).holds == [:too_far]
  expect Octopus(Scene { ..scene, head: Spot { x: 560, y: 520 } }).holds[0] is :held(_)
}
