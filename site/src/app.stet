import ./stage { Stage }

view Page() {
  <main class="circus dark">
    <h1 class="sr-only">"The Great Circulating Circus"</h1>
    <Stage/>
  </main>
}
