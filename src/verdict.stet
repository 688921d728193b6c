// What the gate is told to do with a fish.
import ./plan { Name }

pub type Verdict = pass(Reason) | divert(studies: List<Name>)

// Why a fish passes. If several apply, it's the first of them.
pub type Reason =
  | recently_handled  // It's resting, or it's still listed in the tank.
  | unknown_tag       // It's in no release group.
  | no_temperature    // The water might be too warm.
  | too_warm
  | tank_full
  | not_wanted  // No study is due a fish of its group.
  | room_held   // The tank's last places are held for studies that are further behind.

pub fn Verdict.credits(self, study: Name) -> Bool {
  claim match self {
    :pass(_) => not result
    :divert(studies) => result == any name in studies { name == study }
  }

  self is :divert(studies) and studies.has(study)
}
