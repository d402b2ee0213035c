// Following one person through the lesson, to see what's true of them and what shows.
import icons { Icon }
import ./crowd { Person }
import ./facts { Fact }
import ./huddles { Lens, count_lookalikes }
import ./lesson
import ./puzzle { Outcome }
import ./wording

var chosen: Person? = none

// Someone who has left the crowd isn't followed.
pub live followed = lesson.people.first_where(person => @chosen == person)

pub fn toggle(person: Person) {
  @chosen = if @chosen == person { none } else { person }
}

fn company(person: Person, outcome: Outcome) -> Text {
  others = count_lookalikes(outcome.people, outcome.lens, person) - 1
  if others == 0 { return "{person.name} is alone" }
  "{person.name} is with {others.with_noun("other", "others")}"
}

fn truth_and_blur(person: Person, fact: Fact, lens: Lens) -> Text {
  truth = fact.value_name(person.value(fact))
  if not lens.visible.has(fact) { return "{truth} → hidden" }
  shown = wording.blurred_value(lens.blur, fact, person.value(fact))
  if shown == truth { truth } else { "{truth} → {shown}" }
}

pub view FollowedCard(outcome: Outcome) {
  person = @followed else return

  <div class="followed">
    <p role="status">
      <strong>{company(person, outcome)}</strong>
      for fact in Fact.all {
        <span class="fact-{fact.name}">{truth_and_blur(person, fact, outcome.lens)}</span>
      }
    </p>
    <button class="small icon ghost" aria-label="Stop following" on.click={@chosen = none}>
      <Icon name={icons.x}/>
    </button>
  </div>
}
