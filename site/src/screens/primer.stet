// The few words that the drill takes for granted.
pub view Primer(is_open: Bool) {
  <details class="primer" open={is_open}>
    <summary>"How to read the picture"</summary>
    <dl>
      <dt>"Lift"</dt>
      <dd>
        "The angle that the section is held at: "
        "0° hangs down, 90° is straight out and 180° is straight up."
      </dd>
      <dt>"Line"</dt>
      <dd>
        "Where the scissors go. It's square to the hair, or tilted to leave the crown longer or shorter."
      </dd>
      <dt>"Head"</dt>
      <dd>
        "A dropped strand has to get around the skull before it can hang, and that uses up length."
      </dd>
      <dt>"Guide"</dt>
      <dd>"The middle strand, which the cut's length is measured along."</dd>
    </dl>
  </details>
}
