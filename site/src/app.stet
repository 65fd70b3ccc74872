import ./screens/studio { Studio }

view Page() {
  <div class="salon">
    <header><h1>"Where the Hair Will Fall"</h1></header>
    <main><Studio/></main>
  </div>
}
