import test_tabs { css }
import ../helpers { numbers, points, sample_tab }
import ../layout
import ../rules/links { sample }

with test_tabs, layout.Layout = helpers.Unmeasured {}

test "each dog's curve, sight lines and switches are drawn from its own chase" {
  (tab, escape) = (sample_tab(), sample())
  expect points(tab, ".fox-curve") == escape.frames.map(frame => frame.field.fox.position)
  for breed in Breed.all {
    dogs = escape.frames.map(frame => frame.field.dog(breed))
    expect points(tab, ".{breed.name} .curve") == dogs.map(dog => dog.body.position)

    var switches = 0
    for i in 1..dogs.size {
      if dogs[i].target != dogs[i - 1].target { switches += 1 }
    }

    expect tab.count(css(".{breed.name} .switch")) == switches

    ends = points(tab, ".{breed.name} .sight")
    expect ends.size > 100
    for line in 0..ends.size / 2 {
      tick = 80 * Int(breed) + 5 * line
      expect ends[2 * line] == dogs[tick].body.position
      expect ends[2 * line + 1] == escape.frames[tick].field.body(dogs[tick].target).position
    }
  }
}

test "a ring is drawn where its dog switched" {
  // Domino's first switch is at tick 134. The circle before its ring is the dot where it started.
  [x, y] = numbers(sample_tab(), ".dalmatian .switch:nth-of-type(2)", "transform")
    else panic("that isn't a point")
  expect helpers.point_of(x, y) == sample().frames[133].field.dog(:dalmatian).body.position
}

test "tracing a dog leaves only its sight lines, until it's pressed again" {
  tab = sample_tab()
  tab.click("Trace Fifi")
  expect tab.count(css(".sight")) == 1 and tab.count(css(".poodle .sight")) == 1
  tab.click("Trace Fifi")
  expect tab.count(css(".sight")) == 4
}
