// A briefing's words, as numbered points.

pub view Script(text: Str, is_large: Bool = false) {
  <ol class="script" class.large={is_large}>
    for i, point in text.lines().filter(line => not line.is_blank()) key i { <li>{point}</li> }
  </ol>
}
