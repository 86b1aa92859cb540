import icons { Icon }
import widgets/dialog { Dialog }
import widgets/shortcuts
import ../commands { commands }
import ../picture/paper { StapleShape }

pub view Help(on.close) {
  <Dialog class="help" aria-label="How to play" on.close={on.close()}>
    <header>
      <h2>"How to play"</h2>
      <button class="ghost icon" aria-label="Close" on.click={on.close()}>
        <Icon name={icons.x}/>
      </button>
    </header>
    <div class="parts">
      <ul>
        <li>
          <b>"Staple each report together"</b>
          ", in as few moves as you can. Par is the fewest possible."
        </li>
        <li>
          <b>"Drag a sheet"</b>
          " to slide it. Each square is a move, and whatever is stapled to it comes along."
        </li>
        <li>
          <b>"The stapler bites on every third move"</b>
          ", through every sheet on the red square. You can't wait, but you can waste a move."
        </li>
        <li class="sample">
          <Sample is_joining={true}/>
          <span><b>"A straight staple"</b>" went through several sheets, and joins them."</span>
        </li>
        <li class="sample">
          <Sample is_joining={false}/>
          <span><b>"A crumpled staple"</b>" went through one sheet only, and joins nothing."</span>
        </li>
        <li>
          <b>"Don't mix sets."</b>
          " A report is spoiled if it's joined to another one, or to the lunch menu."
        </li>
        <li>
          <b>"Paper shoves mugs and erasers"</b>
          ", but not onto other paper or into the stapler. Only an eraser will go over the edge."
        </li>
        <li>
          <b>"The pile keeps its order."</b>
          " Dashed lines show buried edges. To move a buried sheet, pick it from the list first."
        </li>
        <li>
          <b>"The paper trail"</b>
          " lists your moves. Choose one to put the game as it was just after it. If there's no room for the list, the Trail button opens it."
        </li>
        <li>
          <b>"What went wrong?"</b>
          " names the move that lost par and the one that lost the desk, if the stapler can tell. Go back then takes you to a desk that can be finished."
        </li>
        <li>
          <b>"Warn me"</b>
          " has the stapler check after every move, and say when it's sure that the desk can't be finished. None of these three costs stars."
        </li>
        <li>
          <b>"Hush"</b>
          " stops the stapler's chatter, and gives the bubble's room to the desk. The bubble still comes out for a hint, an answer or a warning, and when a desk is filed or spoiled. Sounds aren't affected."
        </li>
      </ul>
      <shortcuts.Sheet commands={commands}/>
    </div>
  </Dialog>
}

view Sample(is_joining: Bool) {
  <svg class="topic-budget" viewBox="-34 -22 68 44" aria-hidden="true">
    <StapleShape is_joining={is_joining}/>
  </svg>
}
