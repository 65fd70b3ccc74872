// The few words that the drill takes for granted.
pub view Primer(is_open: Bool) {
  <details class="primer" open={is_open}>
    <summary>"How to read the picture"</summary>
    <dl>
      <dt>"Hold"</dt>
      <dd>
        "Parallel holds the whole section one way, and cuts it on one line. "
        "Traveling cuts the guide first, and then each strand level with the neighbor just cut, "
        "out to the crown and to the nape. Its strands fan out, each at the angle it's cut at."
      </dd>
      <dt>"Lift"</dt>
      <dd>
        "The angle that the hair is held at. Held parallel, 0° hangs down, 90° is straight out "
        "and 180° is straight up. "
        "With a traveling guide, 90° is square to the scalp, and less leans toward the nape."
      </dd>
      <dt>"Line"</dt>
      <dd>
        "Where the scissors go. It's square to the hair, or tilted to leave the crown longer or shorter. "
        "With a traveling guide it's always square."
      </dd>
      <dt>"Head"</dt>
      <dd>
        "A dropped strand has to get around the skull before it can hang, and that uses up length."
      </dd>
      <dt>"Guide"</dt>
      <dd>"The middle strand, which the cut's length is measured along."</dd>
    </dl>
  </details>
}
