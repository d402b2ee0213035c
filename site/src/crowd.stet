// Invents a crowd. The same number always gives the same people, so a class can share one.
import random { Rng }
import ./facts { Fact, age_count, category_count }

pub const smallest_crowd = 12
pub const largest_crowd = 96
pub const last_crowd_number = 9999

pub type CrowdSize = Int where smallest_crowd <= it <= largest_crowd
pub type CrowdNumber = Int where 1 <= it <= last_crowd_number
pub type CategoryValue = Int where 0 <= it < category_count
pub type AgeValue = Int where 0 <= it < age_count

pub type Sweater = berry | mustard | moss | teal | denim | plum
pub type Haircut = crop | fringe | curls | bun | bob | tuft

// How someone is drawn. None of it counts as a fact.
pub data Looks {
  sweater: Sweater = :berry,
  haircut: Haircut = :crop,
  skin: Int = 0,
  hair_color: Int = 0,
  has_glasses: Bool = false,
}

pub data Person {
  key id: Int,
  name: Text,
  neighborhood: CategoryValue,
  pet: CategoryValue,
  hobby: CategoryValue,
  age: AgeValue,
  looks: Looks = Looks {},
  likes_pineapple: Bool = false,  // This is their secret, and plays no part in the huddles.
}

pub fn Person.value(self, fact: Fact) -> Int {
  claim 0 <= result < fact.value_count

  match fact {
    :neighborhood => @neighborhood
    :pet => @pet
    :hobby => @hobby
    :age => @age
  }
}

const all_names = """
  Ada Aiko Alba Amir Anders Anika Arlo Asha Basil Bea Bruno Camila Cato Chidi Cleo Cyrus
  Dalia Dev Diego Dora Eero Elif Emeka Esme Farah Felix Fern Finn Gita Goran Greta Gus
  Hana Hassan Hazel Hugo Idris Imani Ines Ivo Jada Jin Jonas Juno Kai Keiko Kofi Kira
  Lars Leila Linh Luca Mabel Malik Mateo Mei Nadia Nico Nia Noor Olga Omar Opal Otto
  Pablo Pia Piet Priya Quinn Rafa Ravi Rosa Ruth Sami Sana Sven Suki Tariq Tess Theo
  Tova Uma Umar Vera Vik Viola Wanda Wei Wren Ximena Yara Yusuf Yuki Zane Zola Zuri
  """

const skin_tones = 5
const hair_colors = 5

// Each list gives the odds of a fact's six values. Some values are rare, and some go together, as
// they do in a real town. That gives a student patterns to find.
const neighborhood_odds = [6.0, 6.0, 4.0, 4.0, 3.0, 2.0]
const town_pet_odds = [3.0, 8.0, 4.0, 1.0, 1.5, 1.0]
const country_pet_odds = [9.0, 3.0, 1.0, 4.0, 0.5, 1.0]
const younger_hobby_odds = [7.0, 6.0, 3.0, 2.0, 1.0, 1.0]
const older_hobby_odds = [1.0, 2.0, 5.0, 4.0, 5.0, 3.0]

// A taste for pineapple on pizza runs in some neighborhoods.
const pineapple_chances = [0.4, 0.7, 0.9, 0.3, 0.15, 0.5]

// A larger crowd with the same number begins with the same people.
pub fn invent(number: CrowdNumber, size: CrowdSize) -> List<Person> {
  claim result.size == size

  // The stage and the records find people by their ids.
  claim every place, person in result { person.id == place }

  var rng = random.new(number)
  var names = all_names.words().list()
  rng.shuffle(edit names)
  List.filled_by(size, id => {
    person = invent_person(edit rng, id, names[id])
    var secret_rng = random.stream(number, id)
    Person { ..person, likes_pineapple: secret_rng.chance(pineapple_chances[person.neighborhood]) }
  })
}

fn invent_person(edit rng: Rng, id: Int, name: Str) -> Person {
  age = rng.below(age_count)
  neighborhood = pick(edit rng, neighborhood_odds)
  is_in_town = neighborhood < category_count / 2
  is_younger = age < age_count / 2
  pet = pick(edit rng, if is_in_town { town_pet_odds } else { country_pet_odds })
  hobby = pick(edit rng, if is_younger { younger_hobby_odds } else { older_hobby_odds })
  Person { id, name, neighborhood, pet, hobby, age, looks: invent_looks(edit rng) }
}

fn invent_looks(edit rng: Rng) -> Looks {
  Looks {
    sweater: Sweater.all[rng.below(Sweater.all.size)],
    haircut: Haircut.all[rng.below(Haircut.all.size)],
    skin: rng.below(skin_tones),
    hair_color: rng.below(hair_colors),
    has_glasses: rng.chance(0.25),
  }
}

fn pick(edit rng: Rng, odds: [F64]) -> CategoryValue {
  rng.weighted(odds) else panic("the odds are all positive")
}
