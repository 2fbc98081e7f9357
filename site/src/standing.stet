// What a person's standing is called, and its color, on every screen.
import ../../share/steps { Standing }

pub fn label_of(standing: Standing) -> Text {
  match standing {
    :covered(0) => "Wrote it"
    :covered(step) => "Step {step}"
    :waiting => "Yet to confirm"
    :cut_off => "Chain broken"
    :untold => "Not told"
  }
}

// Each of these classes sets --tone, in style.css.
pub table tone_of(standing: Standing) -> Literal {
  :covered(0) => "tone-source"
  :covered(1) => "tone-step-1"
  :covered(2) => "tone-step-2"
  :covered(_) => "tone-step-3"
  :waiting    => "tone-waiting"
  :cut_off    => "tone-cut-off"
  :untold     => "tone-untold"
}

pub view StandingTag(standing: Standing) {
  <span class="tag {tone_of(standing)}">{label_of(standing)}</span>
}

pub const not_counted = "Not counted"

pub view NotCountedTag() { <span class="badge">{not_counted}</span> }
