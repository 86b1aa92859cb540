import site
import ./commands
import ./game
import ./picture/board { Board }

const config = site.Config { base: "./" }

view Page() {
  <main on.keydown={commands.press(event)}>
    <h1>"The Bored Stapler"</h1>
    <Board play={game.play} held={game.held}/>
  </main>
}
