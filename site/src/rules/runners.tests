import ./geometry { at_pixel }
import ./helpers { body_at, field_with }

test "a dog runs at its pace's share of its top speed" {
  dog = Dog(:poodle, :straight, body_at(300, 300, 0))
  expect dog.stride(at_pixel(900, 300), 100).position == Point { x: 30_460, y: 30_000 }
  expect dog.stride(at_pixel(900, 300), 50).position == Point { x: 30_230, y: 30_000 }
}

test "each breed turns as far as its own limit" {
  turns = Breed.all.map(breed => {
    dog = Dog(breed, :straight, body_at(300, 300, 0))
    Int(dog.stride(at_pixel(300, 600), 100).heading)
  })

  expect turns == [3, 4, 5, 6]
}

test "a dog at the fence turns on the spot, and the fox slides along it" {
  dog = Dog(:corgi, :straight, body_at(940, 300, 0))
  expect dog.stride(at_pixel(500, 400), 100) == Body { position: at_pixel(940, 300), heading: 6 }
  expect fox_stride(body_at(940, 300, 45), none, 100).position == Point { x: 94_000, y: 30_296 }
  expect fox_stride(body_at(940, 300, 45), none, 100).travel == 90
}

test "the closest runner to a dog is never that dog" {
  field = field_with(body_at(400, 300, 0))
  dog = field.dog(:greyhound)
  expect field.closest_runner(dog) == :fox
  expect field.closest_dog(dog) == :corgi
  expect field_with(body_at(900, 300, 0)).closest_runner(dog) == :dog(:corgi)
}
