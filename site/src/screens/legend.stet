// The key in the corner of the picture.

// `dots` says what the line of dots stands for.
pub view Legend(dots: Str, shows_earlier: Bool = false) {
  <figcaption class="legend">
    <span class="key-dots">{dots}</span>
    if shows_earlier { <span class="key-earlier">"First of the pair"</span> }
    <span class="key-ruler">"A mark every 5 cm"</span>
  </figcaption>
}
