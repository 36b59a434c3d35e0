// The dialog that explains the game.
import widgets/dialog
import ./planet { fast_boil_total }
import ./spin { Band, band_width }

// `children` is the list of keyboard shortcuts.
pub view HowToPlayDialog(on.close, children: view()) {
  <dialog.Dialog class="rules" aria-label="How to play" on.close={on.close()}>
    <h2 tabindex="-1" autofocus>"How to play"</h2>
    <p>"There are two sets of rules, and you choose one when you start a new game."</p>
    <h3>"Classic"</h3>
    <ol>
      <Rule title="Push.">
        "On your turn, move one of your boulders to a neighboring cell, on the planet or on the "
        "map. Its number is its weight."
      </Rule>
      <Rule title="Spin.">
        "Each boulder adds its weight × its distance from the axis to the total. Distances run "
        "from 0 on a pole to 6 on a tip. A lower total is a faster spin, as when a skater pulls in "
        "her arms. The spin goes up a band when the total falls below {Band.drifting.floor}, and again "
        "with every {band_width} after that."
      </Rule>
      <Rule title="Fling.">
        "All loose boulders further out than the band’s limit fly off together. That lowers the "
        "total, which may set off another wave."
      </Rule>
      <Rule title="Stack.">
        "Push onto any single boulder to make a stack of two, which holds at a distance of one "
        "more than the limit. The boulder underneath is pinned until the top one leaves."
      </Rule>
      <Rule title="Hurry.">
        "The polar ice counts toward the total too, and each push boils off 1. You have to push "
        "if you can."
      </Rule>
      <Rule title="Win.">
        "Be the last side with three boulders aboard. If one wave takes both sides below three, "
        "it’s a draw."
      </Rule>
    </ol>
    <h3>"Rough"</h3>
    <p>"Rough is Classic with these changes."</p>
    <ol>
      <Rule title="Shove.">
        "Push into a lighter boulder of the other side’s, loose or on top of a stack, and yours "
        "takes its place and knocks it to the cell beyond. It lands on any boulder there, and "
        "shoves nothing. Both move before the spin is worked out. A shove isn’t optional, but if "
        "the cell beyond has a stack there’s no shove, and the push goes as in Classic."
      </Rule>
      <Rule title="Beyond.">
        "That’s the next cell in a straight line, round the ring or along the column. A shove into "
        "a pole comes out in the opposite column: A and D, B and E, or C and F."
      </Rule>
      <Rule title="Fast boil.">
        "A push that starts with the total below {fast_boil_total} boils off 2 ice."
      </Rule>
    </ol>
    <h3>"Head start"</h3>
    <p>
      "For a closer game, give Gold a head start when you start a new one. With One boulder, Teal "
      "starts without its 3. With Two boulders, it’s also without the 2 that’s nearest the axis, and "
      "there’s a little more ice, so that nothing is over the limit before the first push. Gold keeps "
      "all seven, and a side is still out below three."
    </p>
    <details>
      <summary>"Keyboard"</summary>
      <p>"On the map, the arrow keys move, Enter picks or pushes, and Escape lets go."</p>
      children()
    </details>
    <footer><button type="button" class="primary" on.click={on.close()}>"Got it"</button></footer>
  </dialog.Dialog>
}

view Rule(title: Str, children: view()) {
  <li><strong>{title}</strong> " " children()</li>
}
