import ./links
import ./players { finished }

test "an escape comes back from its code exactly, and any other ending doesn't come back" {
  run = finished(each(Park.all), each(3, 22))
  expect decode(encode(run)) == if run.chase.outcome == :escaped { some(run) } else { none }
}

test "a code that's been cut short, added to or damaged is refused" {
  code = encode(finished(:green, 3))
  expect decode(code) is not none
  expect decode(code.first_bytes(code.size - 1)) is none
  expect decode("{code}i") is none
  for (good, bad) in [
    ("2-", "3-"), ("green", "beach"), ("-3-", "-24-"), ("-3-", "--"), ("i", "é"),
  ] {
    expect decode(code.replace(good, bad)) is none
  }
}

test "text that isn't a code is refused" (text: Text) { expect decode(text) is none }

// A number that depends on where every dog was at every tick.
fn fingerprint(code: Str) -> Int? {
  (try decode(code)).frames.sum(frame => {
    frame.field.dogs.sum(dog => dog.body.position.x + 7 * dog.body.position.y)
  })
}

test "a link that's been given out still draws the same curves" {
  expect links.first.filter_map(fingerprint)
    == [672_788_195, 902_941_955, 1_012_033_795, 1_028_855_424, 1_153_722_722]
  expect links.second.filter_map(fingerprint)
    == [576_694_526, 796_712_744, 1_161_361_207, 986_915_335, 1_728_212_617]
}

test "a link that's opened and copied again stays in its own edition" {
  code = each(links.first + links.second)
  expect decode(code).map(escape => encode(escape)) == code
}
