import ./design { Item, Scene, Spot }
import ./layout { lay_out }

test "objects go to the arms on their own side, and the name is held by both ends" {
  layout = lay_out(Scene {})
  jobs = share_jobs(layout)
  expect jobs[1] == :hold(layout.props[0].grip) and jobs[6] == :hold(layout.props[1].grip)
  expect jobs.filter(job => job is :clasp(_))
    == [:clasp(layout.letters[0].bounds), :clasp(layout.letters[3].bounds)]
}

test "no arm is sent after an object that's out of reach" {
  items: List<Item> = [Item { kind: :key, spot: Spot { x: 800, y: 840 } }]
  jobs = share_jobs(lay_out(Scene { frame: :plate, name: "", items }))
  expect jobs == List.filled(8, Job.roam)
}
