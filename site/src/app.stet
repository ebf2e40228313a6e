import ./art/characters { Hedgehog, Robin }
import ./art/scenery { Celebration, Scenery }
import ./bench
import ./game
import ./hand
import ./keys
import ./rules/speech { speech }
import ./steady
import ./views/bubble { Bubble }
import ./views/drag { DragLayer }
import ./views/sheet { Sheet }
import ./views/masthead { Masthead }
import ./views/riddles { ReceivedRiddle }
import ./views/task { OwnWordsCard, SceneCard }
import ./views/tools { Tools }
import ./views/tray { Tray }

view Page() {
  <div
    class="page light"
    on.mount={keys.guard_space()}
    on.keydown={keys.press(event)}
    on.touchmove={if hand.held is not none { event.prevent_default() }}
  >
    <Masthead/>
    <main>
      <Stage/>
      <div class="workbench" role="presentation" on.click={steady.hold_workbench()}>
        <Tools/>
        <Tray/>
      </div>
    </main>
    <DragLayer/>
    <ReceivedRiddle/>
  </div>
}

view Stage() {
  live said = speech(bench.line, game.message, bench.vocabulary)

  <div class="stage" style.min-height="{steady.least_stage_height}px">
    <Scenery hour={game.scene?.hour else :morning}/>
    if game.scene is some(scene) and game.scene_index is some(index) {
      <SceneCard key={index} scene={scene} index={index}/>
    } else {
      <OwnWordsCard/>
    }
    <div class="perch">
      <Bubble speech={@said}/>
      <Robin mood={@said.mood()}/>
    </div>
    <div class="meadow">
      <Hedgehog mood={@said.mood()}/>
      <Sheet/>
    </div>
    if game.puzzle is some(puzzle) and puzzle.is_solved_by(bench.line) { <Celebration/> }
  </div>
}
