import ./floor { Floor }

view Page() {
  <div class="app">
    <header><h1>"Toy Track From a Scribble"</h1></header>
    <main><Floor/></main>
  </div>
}
