// Text on the tiles of a split-flap board. A screen reader would spell it out, so it's hidden from
// them, and whoever draws it has to give the words as well.
pub view Flaps(text: Str, color: Literal = "#f4f1e8") {
  <span class="flaps" aria-hidden="true" style.color={color}>
    for at, letter in text.upper_ascii().bytes key at {
      <span class="flap" style.animation-delay="{at * 30}ms">"{Char(letter)}"</span>
    }
  </span>
}
