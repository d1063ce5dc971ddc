// The rules of the model, and the shortcuts.
import widgets/dialog
import widgets/shortcuts
import ../commands
import ./arrows { Name }

pub view Help(on.close) {
  <dialog.Dialog class="help" aria-label="How it works" on.close={on.close()}>
    <header><h2>"How it works"</h2><button on.click={on.close()}>"Close"</button></header>
    <div class="halves">
      <div><Explanation/></div>
      <div><h3>"Keys"</h3><shortcuts.Sheet commands={commands.all}/></div>
    </div>
  </dialog.Dialog>
}

view Explanation() {
  <h3>"A trial"</h3>
  <p>
    "A participant moves one square at a time, and can't pass. A reward pays once, and a penalty "
    "costs points on every visit. A move off slippery floor may veer to either side, and is wasted "
    "if it veers into a wall. The trial ends with the last move or the last reward."
  </p>
  <h3>"The strategies"</h3>
  <ul>
    <li><Name strategy={:planner}/>" wants the most points, on average, over the whole trial."</li>
    <li><Name strategy={:short_sighted}/>" does the same, but only over the next few moves."</li>
    <li>
      <Name strategy={:loss_averse}/>" plans to the end, but feels penalties more than rewards."
    </li>
  </ul>
  <h3>"Separating squares"</h3>
  <p>
    "Every best move gets an arrow, so a tie has several. A square separates two strategies only "
    "when they have no best move in common."
  </p>
  <p>
    "The best move also depends on the moves that are left and the rewards that have been "
    "collected, so strategies are compared in every such situation that a participant could get "
    "into. A highlighted square shows the earliest one that separates, with its moves left in the "
    "corner, and any other square shows its earliest choice. Inspect a square to see the rest, "
    "with a ★ on those that separate."
  </p>
  <p>
    "A ◆ in a square's corner means that its arrows aren't the only ones: with as many moves left, "
    "some strategy's best moves depend on the rewards collected."
  </p>
  <h3>"Chances and trials"</h3>
  <p>
    "A gold square only helps if a participant gets there. A strategy's follower plays from the "
    "start, picks evenly among that strategy's best moves, and slips as usual. Each pair has a "
    "chance for each of its two followers: that one trial gets her into at least one situation that "
    "separates the pair. 0% means that she can't meet one, and 100% that she can't avoid it."
  </p>
  <p>
    "The trials are the fewest that make at least one such meeting 95% likely, for the follower "
    "with the lower chance. They say “never” if that chance is zero."
  </p>
  <p>
    "With “Only what strategies meet” on, the gold, the counts and the stars keep only the "
    "situations that a follower of one of the pair can get into. Other squares show the earliest "
    "choice that any follower meets there, or no arrows if there's none. The chart then gives a "
    "pair's lower chance for each move limit. Click a pair to see its own."
  </p>
}
