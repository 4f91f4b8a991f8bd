import ./game { Game }
import ./plates { Plates }
import ./stage { Stage }
import ./town

view Page() {
  plan = town.streets[0]

  <main>
    <h1>"Zucchini over the Fence"</h1>
    <div class="board">
      <Stage plan={plan}/>
      <Plates game={Game(plan)}/>
    </div>
  </main>
}
