import site
import ./picture/board { Board }
import ./rules/play { Play }
import ./rules/week { week }

const config = site.Config { base: "./" }

view Page() {
  <main>
    <h1>"The Bored Stapler"</h1>
    <Board play={Play(week[0].start)}/>
  </main>
}
