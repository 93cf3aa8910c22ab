import ./views/brief { Brief }
import ./views/dock { Dock }
import ./views/notebook { Notebook }
import ./views/stage { Stage }

view Page() {
  <main class="light">
    <header>
      <h1>"The Crochet Surveyor"</h1>
    </header>
    <Brief/>
    <Stage/>
    <Dock/>
    <Notebook/>
  </main>
}
