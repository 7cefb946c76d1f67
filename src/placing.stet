// Finds room for labels, so that none covers a peak or another label.

pub data Area { left: F64, top: F64, right: F64, bottom: F64 }

fn Area.overlaps(self, other: Area) -> Bool {
  @left < other.right and other.left < @right and @top < other.bottom and other.top < @bottom
}

fn Area.is_clear_of(self, others: [Area]) -> Bool { not others.any(other => @overlaps(other)) }

fn Area.holds(self, other: Area) -> Bool {
  @left <= other.left and other.right <= @right and @top <= other.top and other.bottom <= @bottom
}

// A part of the chart, and what has been drawn on it.
pub data Space { bounds: Area, taken: List<Area> }

// Takes the first of the choices that's free, or returns none if it's too crowded for any.
pub fn Space.take_first(edit self, choices: [Area], avoided: [Area] = []) -> Area? {
  for choice in choices {
    if @bounds.holds(choice) and choice.is_clear_of(@taken) and choice.is_clear_of(avoided) {
      @taken.push(choice)
      return choice
    }
  }

  none
}

test "each label takes the first free place" {
  places =
    [-5.0, 0.0, 5.0, 10.0].map(left => Area { left, top: 0.0, right: left + 10.0, bottom: 9.0 })
  var space = Space { bounds: Area { left: 0.0, top: 0.0, right: 20.0, bottom: 20.0 }, taken: [] }
  expect space.take_first(places, [places[2]]) is none
  expect space.take_first(places) == places[1]
  expect space.take_first(places) == places[3]
  expect space.take_first(places) is none
}
