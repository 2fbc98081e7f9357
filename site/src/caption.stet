// What "Who told whom" says about a person. A box, a phone's row and a dialog all show this.
import ../../share/steps { Standing }
import ../../src/coverage { Colleague }
import ./standing { StandingTag, label_of, not_counted }

pub table Mark | label: Str {
  has_left     | "Has left"
  not_counted  | not_counted
}

pub data Caption { name: Text, standing: Standing, mark: Mark?, crew: Text? }

// A briefing never counts its writer, which needs no mark. Neither the writer nor a leaver is
// shown with a crew.
pub fn Caption.new(person: Colleague) -> Caption {
  Colleague { name, standing, crew, has_left, is_counted, .. } = person
  if has_left {
    return Caption { name, standing, mark: :has_left, crew: none }
  }

  if standing is :covered(0) { return Caption { name, standing, mark: none, crew: none } }
  Caption { name, standing, mark: if is_counted { none } else { :not_counted }, crew }
}

// A box has one line under the name. Its column gives the step, and a mark takes the place of any
// other status.
pub fn Caption.note(self) -> Text {
  status: Text? = match @standing {
    _ if @mark is some(mark) => mark.label
    :covered(0) => "Wrote the briefing"
    :covered(_) => none
    else => label_of(@standing)
  }

  [status, @crew].filter_map(it => it).join(" · ")
}

// What a screen reader calls a box. Of the marks, it gives only "Not counted".
pub fn Caption.spoken(self) -> Text {
  label = "{@name}: {label_of(@standing)}"
  if @mark is some(:not_counted) { "{label}, {not_counted}" } else { label }
}

pub view CaptionTags(caption: Caption) {
  <StandingTag standing={caption.standing}/>
  if caption.mark is some(mark) { <span class="badge">{mark.label}</span> }
}
