// Whom a briefing is for, and what it says to someone whom it isn't for.
import ../../src/board { Summary }

pub view ForWhom(crews: List<Text>?) {
  <p class="for-whom">"For {crews?.join(", ") else "the whole firm"}"</p>
}

pub const no_need_to_hear = "You don't have to hear this one"

// The user is uncovered for an open briefing that doesn't count them, so nothing should urge them.
pub fn is_excused(summary: Summary) -> Bool {
  summary.is_for_other_crews and not summary.my_standing.is_covered()
}
