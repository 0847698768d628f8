import ./board
import ./stage { Stage }

view Page() {
  <main class="dark">
    <h1>"Until All the Answers Agree"</h1>
    <board.Score/>
    <Stage/>
    <board.Notice/>
    <footer><board.Missions/></footer>
  </main>
}
