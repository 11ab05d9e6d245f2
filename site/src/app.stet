import ./views/board { Board }
import ./views/masthead { Masthead }

view Page() {
  <div class="app">
    <Masthead/>
    <main class="replay"><Board/></main>
  </div>
}
