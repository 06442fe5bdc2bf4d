// A square frame, and a picture that's twice as wide as it's high.
fn scene_with(people: [Rect], remnants: [Rect]) -> Scene {
  Scene { picture: Rect(0, 0, 200, 100), shape: Shape { width: 1, height: 1 }, people, remnants }
}

fn crop_for(people: [Rect], remnants: [Rect] = []) -> Rect? {
  scene_with(people, remnants).best_crop()
}

test "a picture with nobody in it is cropped to its middle" {
  expect crop_for([]) == Rect(50, 0, 150, 100)
}

test "the crop is centered on the group, as far as the picture allows" {
  expect crop_for([Rect(100, 10, 110, 20), Rect(130, 50, 140, 60)]) == Rect(70, 0, 170, 100)
  expect crop_for([Rect(180, 10, 190, 20)]) == Rect(100, 0, 200, 100)
}

test "a group that is one pixel too wide has no crop" {
  expect crop_for([Rect(20, 10, 30, 20), Rect(110, 10, 120, 20)]) == Rect(20, 0, 120, 100)
  expect crop_for([Rect(20, 10, 30, 20), Rect(110, 10, 121, 20)]) is none
}

test "the crop slides to keep or to miss a remnant" {
  person = Rect(90, 40, 110, 60)
  expect crop_for([person], [Rect(140, 0, 160, 5)]) == Rect(60, 0, 160, 100)
  expect crop_for([person], [Rect(140, 0, 200, 5)]) == Rect(40, 0, 140, 100)
}

test "the crop takes the shortest slide past a remnant, with or without people" {
  people = [Rect(90, 40, 110, 60)].first_items(each(0, 1))
  expect crop_for(people, [Rect(145, 0, 170, 5)]) == Rect(45, 0, 145, 100)
  expect crop_for(people, [Rect(30, 0, 55, 5)]) == Rect(55, 0, 155, 100)
}

test "a larger crop is better than one that is nearer to the middle" {
  expect crop_for([Rect(90, 40, 110, 60)], [Rect(0, 0, 90, 1)]) == Rect(90, 0, 190, 100)
}

test "the crop shrinks if that is the only way past a remnant" {
  expect crop_for([Rect(90, 40, 110, 60)], [Rect(0, 0, 200, 10)]) == Rect(55, 10, 145, 100)
}

test "there is no crop if a remnant can be neither kept nor missed" {
  expect crop_for([Rect(90, 5, 110, 60)], [Rect(0, 0, 200, 10)]) is none
}

test "a crop shrinks to half of the largest, and no further" {
  expect crop_for([], [Rect(0, 0, 200, 50)]) == Rect(75, 50, 125, 100)
  expect crop_for([], [Rect(0, 0, 200, 51)]) is none
}

// The best crop of a picture with nobody in it, once it's moved toward the left.
fn moved_crop_for(remnants: [Rect]) -> Rect? {
  scene = scene_with([], remnants)
  scene.moved_toward(try scene.best_crop(), Rect(25, 0, 125, 100))
}

test "a crop moves to another focus, or as near as it can without cutting a remnant" {
  expect moved_crop_for([]) == Rect(25, 0, 125, 100)
  expect moved_crop_for([Rect(20, 0, 40, 5)]) == Rect(20, 0, 120, 100)
  expect moved_crop_for([Rect(10, 0, 30, 5)]) == Rect(30, 0, 130, 100)
}

test "a crop doesn't shrink to get nearer, or move to a place that's only as near" {
  expect moved_crop_for([Rect(0, 0, 80, 1)]) == Rect(0, 0, 100, 100)
  expect moved_crop_for([Rect(0, 0, 50, 5)]) == Rect(50, 0, 150, 100)
}
