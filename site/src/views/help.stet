import icons { Icon }
import widgets/dialog
import widgets/shortcuts
import ../state/keys
import ./star { star }

pub view Help(on.close) {
  <dialog.Dialog class="help" aria-label="How it works" on.close={on.close()}>
    <header>
      <h2>"How it works"</h2>
      <button class="icon ghost" aria-label="Close" on.click={on.close()}>
        <Icon name={icons.x}/>
      </button>
    </header>
    <p>
      "The cheapest set of links that joins all the towns is called a "
      <em>"minimum spanning tree"</em> ". "
      "All three methods find the same one, because they rest on the same three rules."
    </p>
    <div class="rules">
      <div class="divide">
        <h3>"Divides"</h3>
        <p>
          "Split the towns in two, which textbooks call a " <em>"cut"</em> ". "
          "The cheapest link across belongs in the tree."
        </p>
      </div>
      <div class="cycle">
        <h3>"Loops"</h3>
        <p>"The dearest link on a loop is never needed, since there's another way round."</p>
      </div>
      <div class="tie">
        <h3>"Ties"</h3>
        <p>"Of two links at one price, the first in the alphabet always counts as the cheaper."</p>
      </div>
    </div>
    <h3>"Links that must be built"</h3>
    <p>
      "Select a link and tick " <b>"Must be built"</b> ", and it's accepted whatever it costs. "
      "It gets a {star}, and its price counts in the total. "
      "Ticked links rank ahead of the rest, so the three rules treat them as if they were cheaper. "
      "If they make a loop by themselves, the dearest one on it is still rejected."
    </p>
    <h3>"Reading the map"</h3>
    <p>
      "A price stands clear of other links if there's room. "
      "Where it's crowded, select a link to bring it and its price to the top. "
      "In the middle of a run, select a link that's been judged to see its divide or loop again. "
      "A thick violet link crosses that divide, and has since been accepted."
    </p>
    <h3>"Homework"</h3>
    <p>
      <b>"Type the map"</b> " takes a list of links, such as " <code>"A-B 4, B-C 5"</code>
      ", or a table of distances, in which a dash or 0 means no link. "
      "In a list, a star after the price ticks the link, as in " <code>"B-D 9*"</code> ". "
      <b>"Change this map"</b> " leaves your towns where they are, and "
      <b>"Open as a new map"</b> " spreads them out afresh."
    </p>
    <p>
      <b>"Copy the working"</b> " copies every step of the chosen method as text. "
      "Prim's method starts at the first town that has a link. To start at another, select it first. "
      "Any later trees start in alphabetical order."
    </p>
    <h3>"What if?"</h3>
    <p>
      "When the run has finished, select a link and slide to try another price. "
      "Your map changes only if you press " <b>"Keep this price"</b> ". "
      "The real price returns with "
      <b>"Put it back"</b>
      " or Undo, or when you leave the link or make another edit."
    </p>
    <h3>"Keys"</h3>
    <shortcuts.Sheet class="keys" commands={keys.commands}/>
  </dialog.Dialog>
}
