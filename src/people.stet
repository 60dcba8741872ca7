// The valley's people, one for each household. They're the same in every game, but their
// friendships come from the seed.
import random { Rng }
import ./valley { Link, Village }

pub const population = 300
const founders_per_village = 6

// People are numbered village by village, from 0.
pub type Person = distinct Int

const given_names: List<Text> = [
  "Ada", "Bert", "Clara", "Daniel", "Edith", "Frank", "Grace", "Hugh", "Ida", "Jasper",
  "Kitty", "Lionel", "Mabel", "Ned", "Olive", "Percy", "Queenie", "Ralph", "Sybil", "Tom",
  "Una", "Victor", "Winnie", "Amos", "Beatrice", "Cyril", "Dora", "Ernest", "Flora", "Gideon",
]

const surnames: List<Text> = [
  "Pike", "Thorne", "Budd", "Garland", "Hobbs", "Larkin", "Moss", "Nettle", "Oakes", "Plum",
  "Quill", "Rudge", "Sallow", "Tuck", "Underhill", "Vane", "Wick", "Yarrow", "Crabbe", "Dimmock",
  "Finch", "Ingle", "Kettle",
]

pub fn everyone() -> List<Person> { List.filled_by(population, number => Person(number)) }

fn first_number(village: Village) -> Int {
  Village.all[..Int(village)].sum(earlier => earlier.households)
}

pub fn residents(village: Village) -> List<Person> {
  first = first_number(village)
  List.filled_by(village.households, at => Person(first + at))
}

// The company's shareholders, who have telephones from the start.
pub fn founders() -> List<Person> { everyone().filter(person => person.is_founder()) }

pub fn Person.village(self) -> Village {
  var end = 0
  for village in Village.all {
    end += village.households
    if Int(self) < end { return village }
  }

  panic("everyone lives in a village")
}

pub fn Person.is_founder(self) -> Bool {
  Int(self) - first_number(@village()) < founders_per_village
}

// The sizes of the two lists have no common factor, so nobody has a namesake.
pub fn Person.name(self) -> Text {
  "{given_names[Int(self) % given_names.size]} {surnames[Int(self) % surnames.size]}"
}

pub type Friendships { friends: List<List<Person>> }

// Everyone makes one friend at home and two elsewhere, mostly in large or near villages. Founders
// also befriend each other, so that the first telephones have somebody to ring.
pub fn Friendships.new(edit rng: Rng) -> Friendships {
  var friendships = Friendships { friends: List.filled(population, []) }
  all_founders = founders()
  for person in everyone() {
    home = person.village()
    friendships.befriend(person, residents(home), edit rng)
    for _ in 0..2 {
      elsewhere = village_to_visit(home, edit rng)
      friendships.befriend(person, residents(elsewhere), edit rng)
      if person.is_founder() { friendships.befriend(person, all_founders, edit rng) }
    }
  }

  friendships
}

pub fn Friendships.of(self, person: Person) -> [Person] { @friends[Int(person)] }

fn Friendships.befriend(edit self, person: Person, among: [Person], edit rng: Rng) {
  strangers = among.filter(other => other != person and not @of(person).has(other))
  friend = rng.choice(strangers) else return  // They know everyone there already.
  @friends[Int(person)].push(friend)
  @friends[Int(friend)].push(person)
}

fn village_to_visit(home: Village, edit rng: Rng) -> Village {
  pulls = Village.all.map(village => {
    if village == home { return 0.0 }
    F64(village.households) / F64(Link.between(home, village).miles)
  })

  Village.all[rng.weighted(pulls) else panic("five villages have some pull")]
}
