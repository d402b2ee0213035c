// What the teacher has set up: the crowd, the facts that are switched on, and the huddle size.
import widgets/toasts
import ./address
import ./crowd { CrowdSize, last_crowd_number }
import ./facts { Fact }
import ./puzzle { Puzzle }
import ./setup { OfferedGoal }

pub var chosen = address.opening.setup

pub live crowd_number = @chosen.crowd_number
pub live crowd_size = @chosen.crowd_size
pub live visible = @chosen.visible
pub live goal = @chosen.goal
pub live code = @chosen.code()
pub live people = crowd.invent(@crowd_number, @crowd_size)
pub live puzzle = Puzzle { people: @people, visible: @visible, goal: @goal }

task keep_in_address {
  restart on @chosen

  // Browsers limit how often the address may change, and a slider changes the setup very often.
  await sleep(200ms)
  address.write(@chosen)
}

pub fn set_visible(fact: Fact, is_on: Bool) {
  @chosen.visible =
    Fact.all.filter(other => if other == fact { is_on } else { @visible.has(other) })
}

pub fn show_every_fact() { @chosen.visible = Fact.all.list() }

pub fn set_goal(size: OfferedGoal) {
  if size != @goal { report_lowered_goal.stop() }
  @chosen = @chosen.with_goal(size) else panic("a size that's too large is disabled")
}

pub fn set_crowd_size(size: CrowdSize) {
  earlier = @goal
  @chosen = @chosen.with_crowd_size(size)
  if @goal != earlier { report_lowered_goal(earlier) }
}

// The sizes don't show beside the crowd's slider, so a change to the size would go unnoticed.
action report_lowered_goal(earlier: OfferedGoal) {
  restart if running

  // Only a toast with a button can be taken back, which stopping this action does.
  _ = await toasts.show_with_button(
    "A crowd of {@crowd_size} is too small for huddles of {earlier}, so the size is now {@goal}.",
    "",
    duration: 5s,
  )
}

// Picks any crowd but the present one.
pub fn new_crowd() {
  skipped = Random.below(last_crowd_number - 1)
  @chosen.crowd_number = (@crowd_number + skipped) % last_crowd_number + 1
}
