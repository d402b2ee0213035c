// A slow, plain version of the lesson, written from the spec. It must share no logic with the page.
import ./crowd { Person }
import ./facts { Fact }

// Each value of each fact has a mark, and values that have the same mark look the same.
pub data Marks { by_fact: List<List<Int>> }

pub fn Marks.exact() -> Marks {
  Marks { by_fact: [6, 6, 6, 40].map(count => List.filled_by(count, value => value)) }
}

pub fn Marks.are_same(self, fact: Fact, a: Int, b: Int) -> Bool {
  @by_fact[Int(fact)][a] == @by_fact[Int(fact)][b]
}

pub fn Marks.agrees_on(self, fact: Fact, other: Marks) -> Bool {
  values = List.filled_by(fact.value_count, value => value)
  values.all(a => values.all(b => @are_same(fact, a, b) == other.are_same(fact, a, b)))
}

pub fn Marks.count_same(self, fact: Fact, value: Int) -> Int {
  marks = @by_fact[Int(fact)]
  marks.count(mark => mark == marks[value])
}

pub fn Marks.combine(edit self, fact: Fact, a: Int, b: Int) {
  marks = @by_fact[Int(fact)]
  @by_fact[Int(fact)] = marks.map(mark => if mark == marks[a] { marks[b] } else { mark })
}

// An age takes the older part of its band with it.
pub fn Marks.split_off(edit self, fact: Fact, value: Int) {
  marks = @by_fact[Int(fact)]
  unused = (marks.max() else 0) + 1
  @by_fact[Int(fact)] = List.filled_by(marks.size, other => {
    goes = other == value or (fact == :age and other > value and marks[other] == marks[value])
    if goes { unused } else { marks[other] }
  })
}

pub fn Marks.widen(edit self) {
  ages = @by_fact[Int(Fact.age)]
  at_a_time = if Set.of(ages).size == 40 { 5 } else { 2 }
  @by_fact[Int(Fact.age)] =
    List.filled_by(40, age => (Set.of(ages[..age + 1]).size - 1) / at_a_time)
}

pub data Model { people: List<Person>, visible: List<Fact>, goal: Int, marks: Marks }

fn truth(person: Person, fact: Fact) -> Int {
  values: List<Int> = [person.neighborhood, person.pet, person.hobby, person.age]
  values[Int(fact)]
}

// The size of this person's huddle.
pub fn Model.company(self, person: Person) -> Int {
  @people.count(other => {
    @visible.all(fact => @marks.are_same(fact, truth(person, fact), truth(other, fact)))
  })
}

pub fn Model.count_short(self) -> Int { @people.count(person => @company(person) < @goal) }

pub fn Model.percent_lost(self) -> F64 {
  var differences = 0, hidden = 0
  for i, a in @people {
    for b in @people[..i] {
      for fact in @visible {
        if truth(a, fact) == truth(b, fact) { continue }
        differences += 1
        if @marks.are_same(fact, truth(a, fact), truth(b, fact)) { hidden += 1 }
      }
    }
  }

  var tenths = 0
  while tenths * differences < hidden * 1000 { tenths += 1 }
  F64(tenths) / 10.0
}
