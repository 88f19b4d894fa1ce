import ./stage { Stage }

view Page() {
  <main>
    <header><h1>"Scraps for the Storks"</h1></header>
    <Stage/>
  </main>
}
