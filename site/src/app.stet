import ./stage { Stage }

view Page() {
  <main class="light"><Stage/></main>
}
