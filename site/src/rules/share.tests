import random
import ./attention
import ./links
import ./players { finished }

test "an escape comes back from its code exactly, and any other ending doesn't come back" {
  run = finished(each(Park.all), each(3, 22))
  expect decode(encode(run)) == if run.chase.outcome == :escaped { some(run) } else { none }
}

test "a code that's been cut short, added to or damaged is refused" {
  code = encode(finished(:green, 3))
  expect decode(code) is not none
  expect decode(code.first_bytes(code.size - 1)) is none
  expect decode("{code}i") is none
  for (good, bad) in [
    ("2-", "3-"), ("green", "beach"), ("-3-", "-24-"), ("-3-", "--"), ("i", "é"),
  ] {
    expect decode(code.replace(good, bad)) is none
  }
}

test "text that isn't a code is refused" (text: Text) { expect decode(text) is none }

// A number that depends on where every dog was at every tick.
fn fingerprint(code: Str) -> Int? {
  (try decode(code)).frames.sum(frame => {
    frame.field.dogs.sum(dog => dog.body.position.x + 7 * dog.body.position.y)
  })
}

test "a link that's been given out still draws the same curves" {
  expect links.first.filter_map(fingerprint)
    == [672_788_195, 902_941_955, 1_012_033_795, 1_028_855_424, 1_153_722_722]
  expect links.second.filter_map(fingerprint)
    == [576_694_526, 796_712_744, 1_161_361_207, 986_915_335, 1_728_212_617]
}

test "a link that's opened and copied again stays in its own edition" {
  code = each(links.first + links.second)
  expect decode(code).map(escape => encode(escape)) == code
}

test "a link keeps a return to the fox from before a call, and adds none after it" {
  run = players.outfoxing_fifi()
  switches = run.switches.filter(switch => switch.breed == :poodle)
  expect switches.map(switch => (Int(switch.tick), switch.is_brush, switch.target == :fox))
    == [(366, true, false), (409, false, true), (439, true, false)]

  // The fox crosses her fan again, to no effect.
  (fox, fifi) = (run.frames[540].field.fox, run.frames[540].field.dog(:poodle))
  expect fifi.double_take == 0 and attention.crosses_in_front(fox, fifi.body)

  expect encode(run) == links.with_call and decode(links.with_call) == run
  expect fingerprint(links.with_call) == 907_246_045
}

test "an escape comes back from its code exactly, whenever its dogs were outfoxed" {
  set_time_limit(180s)
  place = each(Park.all)
  var rng = random.new(Int(place)), escapes = 0
  for deal in 0..24 {
    // A tick too early or too late would show where a dog is about to go back to the fox.
    plain = finished(place, deal)
    returns = plain.switches.filter(switch => switch.target == :fox)
    var moments: List<Int> = [0, rng.below(plain.chase.ticks), plain.chase.ticks - 1, 9999]
    for switch in returns { moments.extend([switch.tick - 1, switch.tick]) }
    called_at = Breed.all.map(_ => moments[rng.below(moments.size)])

    var run = Run(place, deal)
    while run.chase.outcome is none {
      for breed in Breed.all {
        if called_at[Int(breed)] == run.chase.ticks { run.outfox(breed) }
      }

      run.step(players.swerving(run.chase))
    }

    if run.chase.outcome != :escaped { continue }
    expect decode(encode(run)) == run
    escapes += 1
  }

  expect escapes >= 8
}

test "a code is refused if it outfoxes a dog twice, a fifth dog, or one after the escape" {
  code = links.with_call
  expect decode(each(code.replace("3", "33"), code.replace("3", "35"), "{code}1")) is none
}
