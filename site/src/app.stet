import ./stage { Stage }

view Page() {
  <main>
    <h1>"Geese for the Palace"</h1>
    <Stage/>
  </main>
}
