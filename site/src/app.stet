import ./art/characters { Hedgehog, Robin }
import ./art/scenery { Scenery }
import ./bench
import ./rules/speech { speech }
import ./views/bubble { Bubble }
import ./views/line { Sheet }
import ./views/tools { Tools }
import ./views/tray { Tray }

view Page() {
  <div class="page light">
    <header class="masthead"><h1>"A Proposal in Pieces"</h1></header>
    <main>
      <Stage/>
      <div class="workbench">
        <Tools/>
        <Tray/>
      </div>
    </main>
  </div>
}

view Stage() {
  live said = speech(bench.line, [])

  <div class="stage">
    <Scenery hour={:morning}/>
    <div class="perch">
      <Bubble speech={@said}/>
      <Robin mood={@said.mood()}/>
    </div>
    <div class="meadow">
      <Hedgehog mood={@said.mood()}/>
      <Sheet/>
    </div>
  </div>
}
