// The lesson's chapters, and how each one judges the blur that it shows.
import ./answer { Answer }
import ./blur { Blur }
import ./detail
import ./exhibit { Exhibit }
import ./huddles
import ./leaks { Leak }
import ./names { Name }
import ./planner { Plan }
import ./puzzle { Outcome, Puzzle, smallest_goal }
import ./roster { Roster }
import ./scores { Scores }
import ./setup { Setup }
import ./verdict { Verdict }

pub table Chapter | title: Str  | invitation: Str {
  revealing       | "Reveal"    | "Reveal the facts"
  blurring        | "Blur"      | "Next: blur the facts"
  by_hand         | "Your turn" | "Next: try it by hand"
  comparing       | "The class" | "Next: compare the class's answers"
  leaking         | "The catch" | "Next: find the catch"
}

pub fn Chapter.outcome(self, chosen: Puzzle, blurred: Blur) -> Outcome {
  claim terminates
  claim never panics except [detail.lost, prelude.Slice.sum]  // Those do the meter's arithmetic.
  claim result.people == chosen.people
  claim result.lens.visible == chosen.visible and result.lens.blur == blurred

  // The 2 is written out, so that a change to `smallest_goal` can't change what Reveal calls alone.
  claim result.goal == if self == :revealing { 2 } else { chosen.goal }

  // No size has been chosen yet, so anyone with company is content.
  if self == :revealing {
    return Puzzle { ..chosen, goal: smallest_goal }.outcome(blurred)
  }

  chosen.outcome(blurred)
}

pub fn Chapter.judge(self, outcome: Outcome, leak: Leak) -> Verdict {
  claim terminates
  claim never panics

  // The catch never says that a leak misses while it gives someone away.
  claim if self == :leaking {
    (result.tone == :alarmed) == (leak.count_given_away(outcome.huddles) > 0)
  }

  match self {
    :revealing => verdict.on_revealing(outcome)
    :blurring | :by_hand | :comparing => verdict.on_blurring(outcome)
    :leaking => verdict.on_leaking(outcome, leak)
  }
}

// The last chapter says that every huddle is large enough, whoever's blur it shows.
pub proof fn the_catch_shows_a_success(plan: Plan, bests: Scores, list: Roster) {
  require list.puzzle == plan.puzzle
  claim if Exhibit.of_plan(plan) returns pages {
    if pages.or_better(bests).or_top_of(list) returns held_up {
      if Chapter.leaking.outcome(plan.puzzle, held_up.outcome.lens.blur) returns shown {
        every huddle in shown.huddles { huddle.members.size >= plan.puzzle.goal }
      }
    }
  }
}

// An answer leaves out the facts that are switched off, and that changes nothing in the scene.
pub proof fn the_class_shows_what_the_student_saw(
  name: Name,
  chosen: Setup,
  asked: Puzzle,
  blurred: Blur,
  leak: Leak,
) {
  require asked.visible == chosen.visible
  claim if Chapter.by_hand.outcome(asked, blurred) returns students {
    if Chapter.comparing.outcome(asked, Answer(name, chosen, blurred).blur) returns teachers {
      (every huddle in students.huddles { teachers.huddles.has(huddle) })
        and (every huddle in teachers.huddles { students.huddles.has(huddle) })
        and teachers.lost == students.lost
        and Chapter.comparing.judge(teachers, leak) == Chapter.by_hand.judge(students, leak)
    }
  }

  (own, handed) = (asked.lens(blurred), asked.lens(Answer(name, chosen, blurred).blur))
  huddles.same_view_same_huddles(asked.people, own, handed, asked.goal)
  huddles.same_view_same_huddles(asked.people, handed, own, 2)
  detail.same_view_same_loss(asked.people, own, handed)
}
