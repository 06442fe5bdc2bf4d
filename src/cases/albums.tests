// Which photos the albums ask for, and in which versions.
import server/scenarios
import ../catalog { Photo }
import ../helpers { area, photo_of }
import ../slide { Slide }
import ./harness { expect_sequence, run_on, slide_of }

with scenarios

test "a photo in a hidden folder isn't its namesake outside" {
  photos = [photo_of("a", 4000, 3000), Photo { ..photo_of("b", 4000, 3000), file: ".old/a.jpg" }]
  crop = area(0, 250, 4000, 2500)
  expect_sequence(run_on(photos), [
    slide_of("a", "a", crop),
    Slide { ..slide_of("b", "b", crop), file: ".old/a.jpg" },
  ])
}
