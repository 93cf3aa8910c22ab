import ./views/brief { Brief }
import ./views/dock { Dock }
import ./views/stage { Stage }

view Page() {
  <main class="light">
    <header>
      <h1>"The Crochet Surveyor"</h1>
    </header>
    <Brief/>
    <div class="stage"><Stage/></div>
    <Dock/>
  </main>
}
