// The help on what to paste.

pub view PasteHelp() {
  <div class="format">
    <p>
      "In the lab, a pair of entangled photons plays the game. Each goes to its own station, where "
      "the coin picks a polarizer's angle, and the detector that clicks is the answer."
    </p>
    <p>
      "Give a line for each trial: " <strong>"coin A, coin B, answer A, answer B"</strong>
      ". A fifth column can count the trials that went that way. Commas, tabs, semicolons or "
      "spaces will do, and so will a first line that names the columns."
    </p>
    <ul>
      <li>
        "Heads is "
        <code>"H"</code>
        " or "
        <code>"1"</code>
        ", and tails is "
        <code>"T"</code>
        " or "
        <code>"0"</code> "."
      </li>
      <li>
        "Answers are "
        <code>"red blue"</code> ", "
        <code>"+1 -1"</code>
        " or "
        <code>"1 0"</code> ", written one way throughout."
      </li>
      <li>"No click is " <code>"?"</code> " or an empty cell, and is scored as a loss."</li>
      <li>"A note, or any other heading, starts with " <code>"#"</code> " and a space."</li>
    </ul>
  </div>
}
