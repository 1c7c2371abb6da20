// A card for each dog, which says whom it's chasing, and how its call went.
import ./calling { Called }
import ./portraits { Portrait }
import ../rules/runners { Breed, Dog }
import ../words

table build(breed: Breed) -> Str {
  :greyhound => "fastest, with the widest turns"
  :dalmatian => "fast, with wide turns"
  :poodle    => "slower, with tight turns"
  :corgi     => "slowest, with the tightest turns"
}

pub view Pack(dogs: [Dog]) {
  <div class="bar"><h2>"The pack"</h2></div>
  <ul class="pack">
    for dog in dogs key dog.breed {
      <li class="{dog.breed.name}">
        <Portrait breed={dog.breed}/>
        <div>
          <h3>{dog.breed.dog_name}</h3>
          <span class="chasing" class.after-fox={dog.target == :fox}>
            "Chasing {words.runner_name(dog.target)}"
          </span>
          <small>"{dog.breed.title}: {build(dog.breed)}"</small>
          <Called breed={dog.breed}/>
        </div>
      </li>
    }
  </ul>
}
