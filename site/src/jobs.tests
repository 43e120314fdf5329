import ./design { Item, Scene, Spot }
import ./layout { lay_out }

// For each arm that's sent to the name, the letters on which it has handholds.
fn clasped(layout: Layout) -> List<List<Int>> {
  share_jobs(layout).filter_map(job => {
    :clasp(_, handholds) = job else return none
    List
      .filled_by(layout.letters.size, at => Int(at))
      .filter(at => layout.letters[at].solid.any(disc => handholds.has(disc.center)))
  })
}

test "objects go to the arms on their own side, and the name is held by both ends" {
  layout = lay_out(Scene {})
  jobs = share_jobs(layout)
  expect jobs[1] == :hold(layout.props[0].grip) and jobs[6] == :hold(layout.props[1].grip)
  expect clasped(layout) == [[0, 1], [2, 3]]
}

test "no arm is sent to hook over what's protected whole" {
  expect clasped(lay_out(Scene { name: "!A.H." })) == [[1], [3]]
  expect clasped(lay_out(Scene { name: "..." })).is_empty()
}

test "no arm is sent after an object that's out of reach" {
  items: List<Item> = [Item { kind: :key, spot: Spot { x: 800, y: 840 } }]
  jobs = share_jobs(lay_out(Scene { frame: :plate, name: "", items }))
  expect jobs == List.filled(8, Job.roam)
}
