// Generated jobs for summary.tests, which are made of crowds of processes that behave alike.
import ./helpers { Life, Place }

// Random places are seldom the same every time, so a generated job asks for stuck crowds by name.
pub type Habit =
  | stays(Place)
  | stays_but_misses(Place, SampleIndex)
  | stays_and_answers(Place, [Bool; max_samples])
  | follows([Place?; max_samples])
  | is_silent

pub const max_samples = 6
pub type SampleIndex = Int where 0 <= it < max_samples
pub type CrowdSize = Int where 1 <= it <= 7
pub data Crowd { habit: Habit, size: CrowdSize }
pub type Crowds = List<Crowd> where 1 <= it.size <= 8

fn Habit.place_at(self, index: Int) -> Place? {
  match self {
    :stays(place) => place
    :stays_but_misses(place, missed) => if index == missed { none } else { place }
    :stays_and_answers(place, answers) => if answers[index] { place } else { none }
    :follows(places) => places[index]
    :is_silent => none
  }
}

pub fn lives_of(crowds: [Crowd], sample_count: Size) -> List<Life<Place>> {
  var lives = List<Life<Place>>()
  for crowd in crowds {
    lives.grow_by(crowd.size, List.filled_by(sample_count, index => crowd.habit.place_at(index)))
  }

  lives
}
