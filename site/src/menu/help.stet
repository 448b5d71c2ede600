import widgets/dialog
import ../keys { ShortcutList }

pub view Help(on.close) {
  <dialog.Sheet side={:right} aria-label="How it works" on.close={on.close()}>
    <div class="row">
      <h2>"How it works"</h2>
      <button class="end" on.click={on.close()}>"Close"</button>
    </div>
    <p>
      "A block is a group of plots with similar soil. Two varieties in one block can be compared "
      "fairly, and a variety that grows in two blocks links them. Without such a chain, "
      "there's no telling a better hop from a better patch of ground."
    </p>
    <ol>
      <li>"Start a new trial, and paste in your varieties."</li>
      <li>"Paint the unusable and the wet ground, and drag out each block."</li>
      <li>"Plant anything that's already rooted, and mark it as established."</li>
      <li>"In Varieties, mark as a standard any known hop that you want in every block."</li>
      <li>"Plant the rest by hand, scatter them over the blocks, or choose Lay out afresh."</li>
      <li>"Work through the checks, taking the swaps that you like."</li>
      <li>"Print the labels and the map."</li>
    </ol>
    <p>"Your trial is kept only in this browser, so save it to a file now and then."</p>
    <h3>"Keys"</h3>
    <p>"On the map, the arrows move and Space paints. Escape gives up a stroke."</p>
    <ShortcutList/>
  </dialog.Sheet>
}
